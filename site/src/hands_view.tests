import test_tabs { BrowserTab, css, open_tab, wait }
import ./drawn { closed_pocket, corridor, drawn, drawn_code }
import ./physics { Offset }
import ./visitor {
  address_of, carry_in, carry_to, drag_along, drawn_at, drop_at, hint, open_link, open_workshop,
  places_seen, point_at_cell, press_along, saved_code, slide,
}

with test_tabs

fn open_corridor() -> BrowserTab {
  tab = open_workshop("ab", corridor)
  tab.click("Slide by hand")
  tab
}

fn open_with_ash_out() -> BrowserTab {
  tab = open_corridor()
  drag_along(tab, [(3, 0), (5, 0)])
  tab
}

test "a dragged piece shoves its neighbor, stops at the frame, and leaves the design alone" {
  tab = open_corridor()
  drag_along(tab, [(3, 0), (-2, 0)])
  expect (drawn_at(tab, "ash"), drawn_at(tab, "birch")) == ("-2 0", "-2 0")
  expect saved_code(tab) == drawn_code("ab", corridor)
  tab.click("Slide by hand")
  expect drawn_at(tab, "ash") == "-2 0"
  tab.click("Start over")
  expect (drawn_at(tab, "ash"), drawn_at(tab, "birch")) == ("0 0", "0 0")
}

test "a piece that's dragged quickly is drawn going around what's in its way" {
  tab = open_workshop("ab", "######\n#a.bb#\n#..bb#\n#..bb#\n#....#\n######")
  tab.click("Slide by hand")
  press_along(tab, [(0, 0), (0, 3)])
  point_at_cell(tab, 3, 3)
  tab.pointer_up()
  expect places_seen(tab, "ash", 1s) == ["0 1", "0 2", "0 3", "1 3", "2 3", "3 3"]
}

test "a piece from the heap is drawn at every cell of its way in" {
  tab = open_with_ash_out()
  drag_along(tab, [(2, 0), (2, 1)])
  carry_to(tab, "Ash", 0.5, 0.5)
  tab.pointer_up()
  expect places_seen(tab, "ash", 1s) == ["2 0", "1 0", "0 0", "-1 0", "-2 0", "-3 0"]
}

test "a piece that clears the frame goes to the heap" {
  tab = open_with_ash_out()
  expect tab.texts(css(".heap button")) == ["1"] and tab.texts(css(".panel small")) == ["1 piece"]
  expect hint(tab) == "Drag a piece to slide it. By your order, Birch leaves next."
}

test "the keyboard can take the shortcut, and is told of a wall" {
  tab = open_corridor()
  tab.press_in("Slide Ash", "up")
  expect hint(tab) == "Ash won't go up."
  tab.press("down")
  for _ in 0..3 { tab.press_in("Slide Birch", "right") }
  expect hint(tab) == "Birch is out, and Ash is still in."
}

test "a piece from the heap slides in to its outline" {
  tab = open_with_ash_out()
  carry_to(tab, "Ash", 0.5, 0.5)
  expect tab.attribute(css(".landing"), "transform") == "translate(0 0)"
  tab.pointer_up()
  wait(1s)
  expect drawn_at(tab, "ash") == "0 0" and tab.count(css(".heap button, .carried")) == 0
}

test "a piece that's dropped away from an opening goes back to the heap" {
  tab = open_with_ash_out()
  drop_at(tab, "Ash", 1.5, 2.5)
  expect hint(tab) == "Ash can't be dropped in. It has to slide through an opening."
  expect tab.count(css(".heap button")) == 1 and tab.count(css(".carried")) == 0
}

test "the keyboard can carry a piece in, or put it back" {
  tab = open_with_ash_out()
  tab.press_in("Pick up Ash", "enter")
  tab.press("escape")
  expect tab.count(css(".carried")) == 0 and tab.is_focused("Pick up Ash")
  for key in ["enter", "enter"] { tab.press(key) }
  expect hint(tab) == "Line it up with an opening that it fits through."
  for key in ["up", "up", "enter"] { tab.press(key) }
  wait(1s)
  expect drawn_at(tab, "ash") == "0 0" and tab.is_focused("Slide Ash")
}

test "a finger can tap a piece and then its place, and an interrupted touch drops nothing" {
  tab = open_with_ash_out()
  tab.tap("Pick up Ash")
  tab.finger_down(css("#stage"), 3.5, 0.5)
  tab.cancel_touch()
  expect tab.count(css(".carried")) == 1
  tab.finger_down(css("#stage"), 3.5, 0.5)
  tab.finger_up()
  wait(1s)
  expect drawn_at(tab, "ash") == "0 0" and tab.count(css(".heap button")) == 0
}

test "starting over while a piece is still gliding leaves nothing behind" {
  tab = open_corridor()
  for key in ["down", "down", "down", "left"] { tab.press_in("Slide Ash", key) }
  tab.click("Start over")
  tab.press_in("Slide Birch", "left")
  wait(1s)
  expect (drawn_at(tab, "ash"), drawn_at(tab, "birch")) == ("0 0", "-1 0")
}

test "a piece that's pulled out is seen until it has cleared the frame, and is then let go" {
  tab = open_corridor()
  press_along(tab, [(3, 0), (5, 0)])
  expect tab.count(css("#stage .is-out")) == 0
  wait(1s)
  expect tab.count(css("#stage .is-out")) == 1 and tab.count(css("#stage .is-active")) == 0
}

test "a second finger can't move, take or drop the piece that the first is holding" {
  tab = open_corridor()
  tab.finger_down(css("#stage"), 3.5, 0.5)
  tab.finger_down(css("#stage"), 2.5, 0.5, finger: 2)
  tab.finger_move(css("#stage"), 0.5, 2.5, finger: 2)
  tab.finger_up(finger: 2)
  wait(1s)
  expect (drawn_at(tab, "ash"), drawn_at(tab, "birch")) == ("0 0", "0 0")
  tab.finger_move(css("#stage"), 3.5, 2.5)
  tab.finger_up()
  wait(1s)
  expect (drawn_at(tab, "ash"), drawn_at(tab, "birch")) == ("0 2", "0 0")
}

test "an interrupted touch lets go of its piece" {
  tab = open_corridor()
  tab.finger_down(css("#stage"), 3.5, 0.5)
  expect tab.texts(css("#stage .is-active")) == ["1"]
  tab.cancel_touch()
  expect tab.count(css("#stage .is-active")) == 0
}

// Rebuilding a gate can depend on putting a piece just inside its opening.
test "the keyboard can carry a piece to an opening on any side" {
  (picture, key, x, y) = each(
    ("######\n#a....\n#....#\n#....#\n#.b..#\n######", "right", 4, 0),
    ("######\n....a#\n#....#\n#....#\n#.b..#\n######", "left", -4, 0),
    ("######\n#a..b#\n#....#\n#....#\n#....#\n#.####", "down", 0, 4),
    ("#.####\n#...b#\n#....#\n#....#\n#a...#\n######", "up", 0, -4),
  )
  tab = open_workshop("ab", picture)
  tab.click("Slide by hand")
  for _ in 0..5 { tab.press_in("Slide Ash", key) }
  carry_in(tab, "Ash", Offset { x, y })
  expect drawn_at(tab, "ash") == "{x} {y}" and tab.count(css(".heap button")) == 0
}

test "a second finger can't drop the piece that the first is dragging from the heap" {
  tab = open_with_ash_out()
  tab.finger_down("Pick up Ash", 15.0, 15.0)
  tab.finger_move(css("#stage"), 1.5, 2.5)
  expect tab.count(css(".carried")) == 1
  tab.finger_down(css("#stage"), 3.5, 0.5, finger: 2)
  tab.finger_up(finger: 2)
  expect tab.count(css(".heap button")) == 1 and tab.count(css(".carried")) == 1
}

test "a drag ends the same, wherever another finger comes down and whichever is first" {
  set_time_limit(2m)
  is_from_heap = each(true, false)
  (x, y) = each((4.5, 0.5), (0.5, 3.5))
  is_other_first = each(true, false)
  tab = if is_from_heap { open_with_ash_out() } else { open_corridor() }
  if is_other_first { tab.finger_down(css("#stage"), x, y, finger: 2) }
  if is_from_heap {
    tab.finger_down("Pick up Ash", 15.0, 15.0)
  } else {
    tab.finger_down(css("#stage"), 3.5, 0.5)
  }

  tab.finger_move(css("#stage"), 3.5, 2.5)
  if not is_other_first { tab.finger_down(css("#stage"), x, y, finger: 2) }
  tab.finger_move(css("#stage"), x - 1.0, y, finger: 2)
  expect tab.count(css(".landing")) == 0
  tab.finger_up(finger: 2)
  tab.finger_move(css("#stage"), 4.5, 0.5)
  tab.finger_up()
  wait(1s)
  expect (drawn_at(tab, "ash"), drawn_at(tab, "birch")) == ("1 0", "0 0")
  expect tab.count(css(".heap button, .carried")) == 0
}

// On either screen, with Ash on the heap, and Birch in the gate or not.
fn open_for_carrying(is_friend: Bool, is_birch_in: Bool) -> BrowserTab {
  if is_friend {
    tab = open_tab(address_of(drawn("ab", corridor)))
    if is_birch_in { carry_in(tab, "Birch", Offset { x: 0, y: 0 }) }
    return tab
  }

  tab = open_corridor()
  for _ in 0..2 { tab.press_in("Slide Ash", "right") }
  if not is_birch_in {
    for _ in 0..3 { tab.press_in("Slide Birch", "right") }
  }

  tab
}

test "wherever the focus has gone, the gate is one Tab stop while a piece is carried" {
  set_time_limit(2m)
  is_friend = each(true, false)
  tab = open_for_carrying(is_friend, each(true, false))
  first_control = if is_friend { "Carve your own" } else { "New gate" }
  for (from, key) in [(first_control, "tab"), ("Pick up Ash", "shift+tab")] {
    tab.press_in("Pick up Ash", "enter")
    tab.focus(from)
    for _ in 0..10 {
      if tab.count(css("#stage:focus-within")) == 0 { tab.press(key) }
    }

    expect tab.is_focused("The gate")
    for there_and_back in ["tab", "shift+tab"] { tab.press(there_and_back) }
    tab.press("up")
    expect tab.attribute(css(".carried"), "transform") == "translate(-2 1)"
    tab.press(key)
    expect tab.count(css("#stage:focus-within")) == 0
    tab.press_in("The gate", "escape")
    expect tab.count(css(".carried")) == 0
  }
}

// On either screen, Ash and Cherry are four cells down, round a pocket of Birch's shape. The maker
// gets there by sliding all three down, since their own slides may leave Birch hooked.
fn open_with_pocket(is_friend: Bool) -> BrowserTab {
  if is_friend {
    return open_link(drawn("bac", closed_pocket), [("ash", 0, 4), ("cherry", 0, 4)])
  }

  tab = open_workshop("bac", closed_pocket)
  tab.click("Slide by hand")
  slide(tab, "Cherry", List.filled(4, "down"))
  expect tab.is_visible("Pick up Birch")
  tab
}

test "a piece that's held over a closed pocket doesn't land in it, and takes another way in" {
  set_time_limit(2m)
  tab = open_with_pocket(each(true, false))
  if each(true, false) {
    drop_at(tab, "Birch", 2.5, 8.0)
  } else {
    carry_in(tab, "Birch", Offset { x: 0, y: 4 })
  }

  expect (drawn_at(tab, "ash"), drawn_at(tab, "cherry")) == ("0 4", "0 4")

  // It's in line with the top opening too, and comes down until it meets Cherry.
  expect drawn_at(tab, "birch") == "0 -1"
}
