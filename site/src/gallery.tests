import test_tabs { css, wait }
import ./drawn { code_of, corridor }
import ./visitor { drag_along, open_workshop, saved_code, verdict }

with test_tabs

test "a pattern takes the gate's place, and Undo brings the gate back" {
  tab = open_workshop("ab", corridor)
  tab.click("New gate")
  expect tab.texts(css(".gallery small")) == [
    "All your own",
    "Needs mending",
    "3 pieces, 11 slides",
    "4 pieces, 15 slides",
    "5 pieces, 18 slides",
    "5 pieces, 22 slides",
    "6 pieces, 22 slides",
  ]
  tab.click("Wicket")
  wait(1s)
  expect tab.texts(css(".wood-name")) == ["Walnut", "Birch", "Cherry"]
  tab.click("Undo")
  expect saved_code(tab) == code_of("ab", corridor)
}

test "a sound gate can be carved from an empty frame" {
  tab = open_workshop("ab", corridor)
  tab.click("New gate")
  tab.click("Empty frame")
  expect verdict(tab)[0] == "Cut some pieces"
  drag_along(tab, [(3, 0), (4, 0), (4, 4), (3, 4), (3, 1)])
  drag_along(tab, [(0, 0), (0, 4)])
  expect verdict(tab)[0] == "It's stuck"
  drag_along(tab, [(5, 0), (5, 4)])
  expect verdict(tab)[0] == "The order is forced"
}
