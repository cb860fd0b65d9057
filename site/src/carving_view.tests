import random
import test_tabs { BrowserTab, css, open_tab, wait }
import ./drawn { drawn_code, knot }
import ./patterns
import ./visitor {
  drag_along, drawing, hint, open_workshop, point_at_cell, press_along, saved_code, verdict,
}

with test_tabs

const picture = """
  ######
  #aaa.#
  #....#
  #b...#
  #...c#
  ######
  """

const leaky_latch = patterns.code_of(:leaky_latch)

fn changed(from: Str, to: Str) -> Text { drawn_code("abc", picture.replace(from, to)) }

test "a drag grows a piece, which is drawn, saved, and one step to undo" {
  tab = open_workshop("abc", picture)
  drag_along(tab, [(0, 2), (2, 2)])
  expect saved_code(tab) == changed("b...", "bbb.")
  birch = tab.attribute(css("#stage [data-wood=birch] .face"), "d") else ""
  expect birch.contains("Q2.96,2.04") and birch.contains("Q0.04,2.96")
  expect tab.count(css("#stage .flower")) == 9
  tab.press("ctrl+z")
  expect saved_code(tab) == drawn_code("abc", picture) and tab.is_disabled("Undo")
  tab.click("Redo")
  tab.reload()
  expect tab.count(css("#stage .flower")) == 9
}

test "a click opens the frame, and another closes it" {
  tab = open_workshop("abc", picture)
  drag_along(tab, [(4, 0)])
  expect saved_code(tab) == changed("aaa.#", "aaa..")
  expect (tab.attribute(css("#stage .frame .face"), "d") else "").contains("Q4.97,1.03")
  expect tab.attribute(css("#stage .opening"), "transform") == "translate(4.5 0.5) rotate(90)"
  drag_along(tab, [(4, 0)])
  expect saved_code(tab) == drawn_code("abc", picture)
}

test "a cut that would split a piece is marked, explained, and not made" {
  tab = open_workshop("abc", picture)
  tab.click("Chisel")
  press_along(tab, [(1, 0)])
  expect tab.count(css(".held-back")) == 1
  tab.pointer_up()
  expect hint(tab) == "That would split Ash. Every piece has to stay connected."
  expect saved_code(tab) == drawn_code("abc", picture) and tab.is_disabled("Undo")
  wait(7s)
  expect hint(tab).starts_with("Drag to cut wood away.")
}

test "the stage keeps its size when the hint changes" {
  tab = open_workshop("abc", picture)
  tab.resize(each(390, 880, 1100, 1250), 700)
  before = tab.bounding_box(css("#stage"))
  press_along(tab, [(0, 2), (1, 2), (1, 0)])
  expect hint(tab).starts_with("That would split Ash.")
  expect tab.bounding_box(css("#stage")) == before
}

test "a ninth piece is refused" {
  tab = open_workshop("abc", picture)
  for (x, y) in [(0, 1), (1, 1), (2, 1), (3, 1), (0, 3), (1, 3)] { drag_along(tab, [(x, y)]) }
  expect tab.count(css("#stage .plank")) == 8
  expect hint(tab) == "All 8 woods are in use. Grow a piece, or remove one."
}

test "the cursor only shows over the gate, and a click in the hedge does nothing" {
  tab = open_workshop("abc", picture)
  point_at_cell(tab, 4, 1)
  expect tab.is_visible(css(".cursor"))
  drag_along(tab, [(5, 1)])
  expect not tab.is_visible(css(".cursor")) and tab.is_disabled("Undo")
}

test "the keyboard carves too" {
  tab = open_workshop("abc", picture)
  tab.focus("Carving board")
  for key in ["down", "down", "space", "right", "space", "right"] { tab.press(key) }
  expect saved_code(tab) == changed("b...", "bb..")
  expect tab.has_text(css("#carving-keys"), "Row 3, column 3: a gap.")
}

test "a stroke that's interrupted changes nothing" {
  tab = open_workshop("abc", picture)
  press_along(tab, [(0, 2), (2, 2)])
  tab.press("escape")
  tab.pointer_up()
  tab.finger_down(css("#stage"), 0.5, 2.5)
  tab.finger_move(css("#stage"), 2.5, 2.5)
  tab.cancel_touch()
  expect saved_code(tab) == drawn_code("abc", picture)
  expect tab.count(css("#stage .flower")) == 11
}

test "a second finger doesn't take over a stroke" {
  tab = open_workshop("abc", picture)
  tab.finger_down(css("#stage"), 0.5, 2.5)
  tab.finger_down(css("#stage"), 3.5, 3.5, finger: 2)
  tab.finger_move(css("#stage"), 3.5, 1.5, finger: 2)
  tab.finger_up(finger: 2)
  tab.finger_move(css("#stage"), 1.5, 2.5)
  tab.finger_up()
  expect saved_code(tab) == changed("b...", "bb..")
}

test "an undo in the middle of a stroke isn't overwritten by it" {
  tab = open_workshop("abc", picture)
  drag_along(tab, [(4, 0)])
  press_along(tab, [(0, 2), (1, 2)])
  tab.press("ctrl+z")
  point_at_cell(tab, 2, 2)
  tab.pointer_up()
  expect saved_code(tab) == drawn_code("abc", picture)
}

test "two tabs share one gate, and neither can undo the other's work" {
  first = open_workshop("abc", picture)
  second = open_tab("/")
  drag_along(first, [(0, 2), (1, 2)])
  press_along(first, [(3, 3), (3, 1)])
  drag_along(second, [(2, 0), (3, 0)])
  first.pointer_up()
  expect saved_code(first)
    == drawn_code("abc", picture.replace("b...", "bb..").replace("aaa.", "aaaa"))
  expect first.is_disabled("Undo") and second.is_enabled("Undo")
}

test "if the browser can't save, the maker is told, and can go on carving" {
  tab = open_workshop("abc", picture)
  tab.set_storage_full(true)
  drag_along(tab, [(0, 2), (2, 2)])
  expect tab.is_visible("Your changes couldn't be saved on this device.")
  expect tab.count(css("#stage .flower")) == 9
}

test "a cut by keyboard is searched as soon as it shows, and is still there after Tab" {
  tab = open_workshop("cba", knot)
  tab.focus("Carving board")
  for key in ["up", "space", "right", "right", "right"] { tab.press(key) }
  wait(1s)
  opened = knot.replace("######\n#.cc", "#....#\n#.cc")
  expect tab.count(css("#stage .opening")) == 7
  shown = verdict(tab)
  tab.press("tab")
  expect saved_code(tab) == drawn_code("cba", opened)
  expect shown == verdict(open_workshop("cba", opened))
}

test "whatever the keys put on the board has been saved, so another tab shows it too" {
  set_time_limit(2m)
  chosen = Tool.all[each(0..4)]
  keys = ["right", "right", "down", "down", "left", "up", "space", "escape", "ctrl+z"]
  var dice = random.new(Int(chosen))
  tab = open_workshop("cba", knot)
  other = open_tab("/")
  tab.click(label_of(chosen))
  tab.press_in("Carving board", "space")
  for _ in 0..25 {
    tab.press(keys[dice.below(keys.size)])
    expect drawing(tab) == drawing(other)
  }
}

test "Undo or Escape takes back the whole of a stroke by keyboard, and no more" {
  tab = open_workshop("abc", picture)
  tab.focus("Carving board")
  for key in ["left", "space", "space", "right", "down", "down"] { tab.press(key) }
  for key in ["space", "escape", "space", "right", "right"] { tab.press(key) }
  expect saved_code(tab)
    == drawn_code("abc", picture.replace("#aaa", ".aaa").replace("b...", "bbb."))
  for key in each("escape", "ctrl+z", "space ctrl+z", "ctrl+z right escape").words() {
    tab.press(key)
  }

  expect saved_code(tab) == changed("#aaa", ".aaa")
}

test "on a tall gate, each opening has an arrow that points out" {
  tab = open_workshop("a", "#.####\n#a...#\n" + "#....#\n".repeat(6) + "......\n####.#")
  expect tab.count(css("#stage .opening")) == 4
  for (place, turn) in [("0.5 -0.5", 0), ("4.5 7.5", 90), ("3.5 8.5", 180), ("-0.5 7.5", 270)] {
    expect tab.count(css("#stage .opening[transform='translate({place}) rotate({turn})']")) == 1
  }
}

test "a stroke by keyboard that goes down the frame cuts nothing beside it" {
  tab = open_tab("/")
  tab.focus("Carving board")
  for key in "space left down down down down down space".words() { tab.press(key) }
  expect tab.is_disabled("Undo") and drawing(tab) == drawing(open_tab("/", browser: "fresh"))
}

test "a drag that leaves the gate cuts nothing as it passes by, and carries on if it comes back" {
  first_cut = leaky_latch.replace("xwwoo00x", "x0woo00x")
  (path, expected) = each(
    ([(0, 0), (-2, 0), (-2, 5), (-2, 5)], first_cut),
    ([(0, 0), (-2, 0), (-2, 5), (0, 5)], first_cut.replace("xpppcccx", "x0ppcccx")),
    ([(-1, 0), (-2, 0), (-2, 5), (-2, 5)], leaky_latch.replace("xwwoo00x", "0wwoo00x")),
  )
  tab = open_tab("/")
  tab.click("Chisel")
  drag_along(tab, path)
  expect saved_code(tab) == expected
  tab.click("Undo")
  expect saved_code(tab) == leaky_latch and tab.is_disabled("Undo")
}

// The pointer is only seen at each end, and is in row 2 before it leaves column 1.
test "a quick drag at a slant cuts just the cells on its line" {
  tab = open_workshop("a", "######\n" + "#....#\n".repeat(3) + "#a...#\n######")
  tab.point_at(css("#stage"), 0.5, 0.9)
  tab.pointer_down()
  tab.point_at(css("#stage"), 3.5, 1.9)
  tab.pointer_up()
  expect saved_code(tab) == drawn_code("ao", "######\n#o...#\n#oooo#\n#....#\n#a...#\n######")
}

test "an arrow key doesn't drag a pointer's stroke away from the pointer" {
  tab = open_workshop("abc", picture)
  press_along(tab, [(0, 2)])
  for key in ["down", "right", "right"] { tab.press(key) }
  point_at_cell(tab, 1, 2)
  tab.pointer_up()
  expect saved_code(tab) == changed("b...", "bb..")
}

fn open_with_chisel() -> BrowserTab {
  tab = open_tab("/")
  tab.click("Chisel")
  tab.focus("Carving board")
  tab
}

test "a held Space puts the tool down once" {
  tab = open_with_chisel()
  tab.key_down("space")
  for _ in 0..3 { tab.key_repeat("space") }
  tab.key_up("space")
  for key in ["right", "space"] { tab.press(key) }
  expect saved_code(tab) == leaky_latch.replace("xwwoo00x", "x00oo00x")
  tab.click("Undo")
  expect saved_code(tab) == leaky_latch and tab.is_disabled("Undo")
}

test "a click takes over from the keyboard's stroke, and each is a step to undo" {
  first_cut = leaky_latch.replace("xwwoo00x", "x0woo00x")
  tab = open_with_chisel()
  tab.press("space")
  drag_along(tab, [(0, 5)])
  expect saved_code(tab) == first_cut.replace("xpppcccx", "x0ppcccx")
  tab.click("Undo")
  expect saved_code(tab) == first_cut
  tab.click("Undo")
  expect saved_code(tab) == leaky_latch
}

test "Space ends a pointer's stroke where it is" {
  tab = open_workshop("abc", picture)
  press_along(tab, [(0, 2), (1, 2)])
  tab.press("space")
  point_at_cell(tab, 3, 2)
  tab.pointer_up()
  expect saved_code(tab) == changed("b...", "bb..")
}

test "choosing a tool puts its own hint in the place of a refusal" {
  tab = open_tab("/")
  before = drawing(tab)
  tab.click("Narrower")
  expect drawing(tab) == before and tab.is_disabled("Undo")
  expect hint(tab) == "That would split Cherry. Every piece has to stay connected."
  tab.click("Chisel")
  expect hint(tab).starts_with("Drag to cut wood away.")
}
