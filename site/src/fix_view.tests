import test_tabs { css, open_tab, wait }
import ./drawn { corridor, drawn, drawn_code, knot, pinched, ring }
import ./fix_rules { find_fixes }
import ./grid { Cell }
import ./visitor { drag_along, open_workshop, pins_shown, saved_code, verdict }

with test_tabs

test "a fix is marked on its cell, and one click makes the gate sound" {
  tab = open_workshop("cba", knot.replace(".baaa#", "#baaa#"))
  tab.click("Find a fix")
  wait(1s)
  expect tab.texts(css(".fixes button:first-of-type > *"))
    == ["A", "Open the frame here", "11 slides"]
  expect tab.attribute(css(".fix-mark", text: "A"), "transform") == "translate(-0.5 2.5)"
  tab.click(css(".fixes button:first-of-type"))
  wait(1s)
  expect saved_code(tab) == drawn_code("cba", knot) and verdict(tab)[0] == "The order is forced"
  expect tab.count(css(".fixes, .fix-mark")) == 0
}

test "a click on a mark makes that fix" {
  tab = open_workshop("cba", knot.replace(".baaa#", "#baaa#"))
  tab.click("Find a fix")
  wait(1s)
  tab.click(css(".fix-mark", text: "A"))
  expect saved_code(tab) == drawn_code("cba", knot)
}

test "fixes for one gate are never offered for the next" {
  tab = open_workshop("cba", knot.replace(".baaa#", "#baaa#"))
  tab.click("Find a fix")
  tab.click("Taller")
  wait(1s)
  expect tab.count(css(".fixes, .fix-mark")) == 0
  tab.click("Undo")
  wait(1s)
  expect tab.count(css(".fix-mark")) > 0
  tab.click("Remove Ash")
  wait(1s)
  tab.click("Find a fix")
  expect tab.count(css(".fixes button, .fix-mark")) == 0
}

test "it says so if there's no fix, and points to Finish it for me" {
  tab = open_workshop("ab", corridor)
  tab.click("Find a fix")
  wait(1s)
  expect tab.has_text(css(".fixes"), `Try "Finish it for me"`)
  expect tab.has_text(css(".fixes"), "No fix of just one cell was found.")
}

test "the three best fixes are offered, and each makes its own change" {
  picture = knot.replace(".cca..", ".ccaa.")
  (row, fixed) = each(
    (1, knot),
    (2, picture.replace("#.cc.#", "#.c..#")),
    (3, picture.replace(".baaa#", ".bbaa#")),
  )
  tab = open_workshop("cba", picture)
  tab.click("Find a fix")
  wait(1s)
  expect tab.texts(css(".fixes small")) == ["11 slides", "10 slides", "10 slides"]
  tab.click(css(".fixes button:nth-of-type({row})"))
  expect saved_code(tab) == drawn_code("cba", fixed)
}

test "if a cell can be fixed in two ways, only one is offered, since their marks would overlap" {
  picture = knot.replace("#.cc.#", "#.ca.#")
  cell = Cell { x: 2, y: 0 }
  expect find_fixes(drawn("cba", picture)).map(fix => fix.cell) == [cell, cell]
  tab = open_workshop("cba", picture)
  tab.click("Find a fix")
  wait(1s)
  expect tab.count(css(".fixes button")) == 1 and tab.texts(css(".fix-mark")) == ["A"]
}

test "a peg in a ring is fixed by growing it through the ring" {
  (row, fixed) = each(
    (1, "######\n#eae..\n#eae..\n#eee..\n#....#\n######"),
    (2, "######\n#eee..\n#eaa..\n#eee..\n#....#\n######"),
    (3, "######\n#eee..\n#eae..\n#eae..\n#....#\n######"),
  )
  tab = open_workshop("ae", ring)
  tab.click("Find a fix")
  wait(1s)
  expect tab.texts(css(".fixes .move")) == List.filled(3, "Grow Ash here")
  expect tab.texts(css(".fixes small")) == List.filled(3, "2 slides")
  tab.click(css(".fixes button:nth-of-type({row})"))
  wait(1s)
  expect saved_code(tab) == drawn_code("ae", fixed) and verdict(tab)[0] == "The order is forced"
}

test "a change that leaves a piece hooked isn't a fix" {
  tab = open_workshop("ae", pinched)
  expect verdict(tab)[0] == "It's stuck"
  tab.click("Find a fix")
  wait(1s)
  expect tab.has_text(css(".fixes"), "No fix of just one cell was found.")
}

test "Leaky Latch has no fix once its one cell is pinned, but the maker can still cut it" {
  tab = open_tab("/")
  wait(1s)
  tab.click("Find a fix")
  wait(1s)
  expect tab.attribute(css(".fix-mark"), "transform") == "translate(2.5 2.5)"
  tab.click("Pin")
  drag_along(tab, [(2, 2)])
  expect pins_shown(tab) == [(2, 2)] and tab.count(css(".fixes, .fix-mark")) == 0
  tab.click("Find a fix")
  wait(1s)
  expect tab.has_text(css(".fixes"), "No fix of just one cell was found.")
  tab.click("Grow")
  drag_along(tab, [(2, 3), (2, 2)])
  expect verdict(tab)[0] == "The order is forced" and pins_shown(tab) == [(2, 2)]
  expect verdict(tab)[1].starts_with("The search tried all 370 positions,")
}

test "making a fix keeps the pins" {
  tab = open_workshop("cba", knot.replace(".baaa#", "#baaa#"))
  tab.click("Pin")
  drag_along(tab, [(0, 0)])
  tab.click("Find a fix")
  wait(1s)
  tab.click(css(".fixes button:first-of-type"))
  expect saved_code(tab).starts_with(drawn_code("cba", knot)) and pins_shown(tab) == [(0, 0)]
}
