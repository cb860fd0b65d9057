// Pinning cells on the carving board.
import test_tabs { BrowserTab, css, open_tab }
import ./drawn { drawn_code, knot, rough }
import ./visitor { drag_along, open_workshop, pins_shown, press_along, saved_code, verdict }

with test_tabs

fn pin(tab: BrowserTab, cells: [(Int, Int)]) {
  tab.click("Pin")
  for cell in cells { drag_along(tab, [cell]) }
}

test "a drag pins and unpins, and it and clearing are each one step to undo" {
  tab = open_workshop("lwcb", rough)
  expect pins_shown(tab) == [] and tab.is_disabled("Clear pins")
  tab.click("Pin")
  drag_along(tab, [(-1, 0), (1, 0)])
  expect pins_shown(tab) == [(-1, 0), (0, 0), (1, 0)]
  drag_along(tab, [(0, 0), (3, 0)])
  expect pins_shown(tab) == [(-1, 0)]
  tab.click("Clear pins")
  expect saved_code(tab) == drawn_code("lwcb", rough)
  for _ in 0..2 { tab.click("Undo") }
  expect pins_shown(tab) == [(-1, 0), (0, 0), (1, 0)]
  tab.click("Redo")
  expect pins_shown(tab) == [(-1, 0)]
}

test "the keyboard pins too, and the board says which cells are pinned" {
  tab = open_workshop("lwcb", rough)
  tab.click("Pin")
  tab.focus("Carving board")
  var said = List<Text>()
  for key in ["space", "up", "right", "right", "space", "down"] {
    tab.press(key)
    said.extend(tab.texts(css("#carving-keys span")))
  }

  expect said == [
    "Row 1, column 1: Cherry, pinned.",
    "On the frame, pinned.",
    "On the frame, pinned.",
    "On an opening, pinned.",
    "On an opening, pinned.",
    "Row 1, column 3: Birch.",
  ]
  for key in ["space", "down", "escape"] { tab.press(key) }
  expect pins_shown(tab) == [(0, -1), (1, -1), (2, -1), (0, 0)]
  tab.press("ctrl+z")
  expect pins_shown(tab) == [] and tab.is_disabled("Undo")
}

test "pins outlast a reload, follow a resize, and go with a new gate" {
  tab = open_workshop("lwcb", rough)
  pin(tab, [(4, 0), (5, 2)])
  tab.reload()
  expect pins_shown(tab) == [(4, 0), (5, 2)]
  tab.click("Narrower")
  expect pins_shown(tab) == [(4, 2)]
  tab.click("Undo")
  expect pins_shown(tab) == [(4, 0), (5, 2)]
  for button in ["New gate", "Wicket"] { tab.click(button) }
  expect pins_shown(tab) == []
  pin(tab, [(1, 1)])
  for button in ["New gate", "Wicket"] { tab.click(button) }
  expect pins_shown(tab) == []
  tab.click("Undo")
  expect pins_shown(tab) == [(1, 1)]
}

fn link_of(tab: BrowserTab) -> Text {
  tab.click("Hand it to a friend")
  address = tab.value("Link")
  tab.click("Done")
  address
}

test "a pin changes no verdict and no link, and only shows on the carving board" {
  tab = open_workshop("cba", knot)
  (said, address) = (verdict(tab), link_of(tab))
  tab.click("Pin")
  press_along(tab, [(1, 1)])
  tab.pointer_up()
  expect verdict(tab) == said and link_of(tab) == address and pins_shown(tab) == [(1, 1)]
  for mode in ["Watch", "Slide by hand"] {
    tab.click(mode)
    expect tab.count(css(".pin")) == 0
  }
}

test "a pin stays when its piece is removed, or the order changes" {
  tab = open_workshop("cab", knot)
  pin(tab, [(2, 1)])
  for button in ["Or put Birch before Ash", "Remove Ash"] { tab.click(button) }
  expect tab.texts(css(".wood-name")) == ["Cherry", "Birch"] and pins_shown(tab) == [(2, 1)]
}

test "a stroke doesn't wipe out a pin that another tab has just put in" {
  (first, second) = (open_workshop("lwcb", rough), open_tab("/"))
  press_along(first, [(3, 0), (4, 0)])
  pin(second, [(0, 0)])
  first.pointer_up()
  expect pins_shown(first) == [(0, 0)] and saved_code(first).starts_with(drawn_code("lwcb", rough))
}
