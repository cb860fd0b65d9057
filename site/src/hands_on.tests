import test_tabs { BrowserTab, css, wait }
import ./drawn { code_of, corridor }
import ./visitor {
  carry_to, drag_along, drawn_at, drop_at, hint, open_workshop, point_at_cell, press_along,
  saved_code,
}

with test_tabs

fn open_corridor() -> BrowserTab {
  tab = open_workshop("ab", corridor)
  tab.click("Slide by hand")
  tab
}

fn open_with_ash_out() -> BrowserTab {
  tab = open_corridor()
  drag_along(tab, [(3, 0), (5, 0)])
  tab
}

test "a dragged piece shoves its neighbor, stops at the frame, and leaves the design alone" {
  tab = open_corridor()
  drag_along(tab, [(3, 0), (-2, 0)])
  expect (drawn_at(tab, "ash"), drawn_at(tab, "birch")) == ("-2 0", "-2 0")
  expect saved_code(tab) == code_of("ab", corridor)
  tab.click("Slide by hand")
  expect drawn_at(tab, "ash") == "-2 0"
  tab.click("Start over")
  expect (drawn_at(tab, "ash"), drawn_at(tab, "birch")) == ("0 0", "0 0")
}

// Each place that a piece is drawn at over the next second.
fn places_seen(tab: BrowserTab, wood: Str) -> List<Text> {
  var seen = List<Text>()
  for _ in 0..20 {
    place = drawn_at(tab, wood)
    if seen.last() != place { seen.push(place) }
    wait(50ms)
  }

  seen
}

test "a piece that's dragged quickly is drawn going around what's in its way" {
  tab = open_workshop("ab", "######\n#a.bb#\n#..bb#\n#..bb#\n#....#\n######")
  tab.click("Slide by hand")
  press_along(tab, [(0, 0), (0, 3)])
  point_at_cell(tab, 3, 3)
  tab.pointer_up()
  expect places_seen(tab, "ash") == ["0 1", "0 2", "0 3", "1 3", "2 3", "3 3"]
}

test "a piece from the heap is drawn at every cell of its way in" {
  tab = open_with_ash_out()
  drag_along(tab, [(2, 0), (2, 1)])
  carry_to(tab, "Ash", 0.5, 0.5)
  tab.pointer_up()
  expect places_seen(tab, "ash") == ["2 0", "1 0", "0 0", "-1 0", "-2 0", "-3 0"]
}

test "a piece that clears the frame goes to the heap" {
  tab = open_with_ash_out()
  expect tab.texts(css(".heap button")) == ["1"] and tab.texts(css(".panel small")) == ["1 piece"]
  expect hint(tab) == "Drag a piece to slide it. By your order, Birch leaves next."
}

test "the keyboard can take the shortcut, and is told of a wall" {
  tab = open_corridor()
  tab.press_in("Slide Ash", "up")
  expect hint(tab) == "Ash won't go up."
  tab.press("down")
  for _ in 0..3 { tab.press_in("Slide Birch", "right") }
  expect hint(tab) == "Birch is out, and Ash is still in."
}

test "a piece from the heap slides in to its outline" {
  tab = open_with_ash_out()
  carry_to(tab, "Ash", 0.5, 0.5)
  expect tab.attribute(css(".landing"), "transform") == "translate(0 0)"
  tab.pointer_up()
  wait(1s)
  expect drawn_at(tab, "ash") == "0 0" and tab.count(css(".heap button, .lifted")) == 0
}

test "a piece that's dropped away from an opening goes back to the heap" {
  tab = open_with_ash_out()
  drop_at(tab, "Ash", 1.5, 2.5)
  expect hint(tab) == "Ash can't be dropped in. It has to slide through an opening."
  expect tab.count(css(".heap button")) == 1 and tab.count(css(".lifted")) == 0
}

test "the keyboard can carry a piece in, or put it back" {
  tab = open_with_ash_out()
  tab.press_in("Pick up Ash", "enter")
  tab.press("escape")
  expect tab.count(css(".lifted")) == 0 and tab.is_focused("Pick up Ash")
  for key in ["enter", "enter"] { tab.press(key) }
  expect hint(tab) == "Line it up with an opening that it fits through."
  for key in ["up", "up", "enter"] { tab.press(key) }
  wait(1s)
  expect drawn_at(tab, "ash") == "0 0" and tab.is_focused("Slide Ash")
}

test "a finger can tap a piece and then its place, and an interrupted touch drops nothing" {
  tab = open_with_ash_out()
  tab.tap("Pick up Ash")
  tab.finger_down(css("#stage"), 3.5, 0.5)
  tab.cancel_touch()
  expect tab.count(css(".lifted")) == 1
  tab.finger_down(css("#stage"), 3.5, 0.5)
  tab.finger_up()
  wait(1s)
  expect drawn_at(tab, "ash") == "0 0" and tab.count(css(".heap button")) == 0
}

test "starting over while a piece is still gliding leaves nothing behind" {
  tab = open_corridor()
  for key in ["down", "down", "down", "left"] { tab.press_in("Slide Ash", key) }
  tab.click("Start over")
  tab.press_in("Slide Birch", "left")
  wait(1s)
  expect (drawn_at(tab, "ash"), drawn_at(tab, "birch")) == ("0 0", "-1 0")
}
