import test_tabs { BrowserTab, css, wait }
import ./drawn { corridor, drawn_code }
import ./patterns
import ./visitor {
  Device, desktop, drag_along, middle_of, open_on, open_workshop, phone, press_at, saved_code,
  verdict,
}

with test_tabs

test "a pattern takes the gate's place, and Undo brings the gate back" {
  tab = open_workshop("ab", corridor)
  tab.click("New gate")
  expect tab.texts(css(".gallery small")) == [
    "All your own",
    "Needs mending",
    "3 pieces, 11 slides",
    "4 pieces, 15 slides",
    "5 pieces, 18 slides",
    "5 pieces, 22 slides",
    "6 pieces, 22 slides",
  ]
  tab.click("Wicket")
  wait(1s)
  expect tab.texts(css(".wood-name")) == ["Walnut", "Birch", "Cherry"]
  tab.click("Undo")
  expect saved_code(tab) == drawn_code("ab", corridor)
}

test "a sound gate can be carved from an empty frame" {
  tab = open_workshop("ab", corridor)
  tab.click("New gate")
  tab.click("Empty frame")
  expect verdict(tab)[0] == "Cut some pieces"
  drag_along(tab, [(3, 0), (4, 0), (4, 4), (3, 4), (3, 1)])
  drag_along(tab, [(0, 0), (0, 4)])
  expect verdict(tab)[0] == "It's stuck"
  drag_along(tab, [(5, 0), (5, 4)])
  expect verdict(tab)[0] == "The order is forced"
}

const wicket = patterns.code_of(:wicket)

fn pick_with_two_presses(device: Device, title: Str) -> BrowserTab {
  tab = open_on(device, wicket)
  tab.click("New gate")
  wait(1s)
  spot = middle_of(tab, title)
  press_at(tab, device, spot)
  wait(150ms)
  press_at(tab, device, spot)
  wait(1s)
  tab
}

test "a double click on a pattern gives it as it's pictured, and is one step to undo" {
  tab = pick_with_two_presses(desktop(1440, 900), "Old Rectory")
  expect saved_code(tab) == patterns.code_of(:old_rectory)
  expect verdict(tab)[0] == "The order is forced"
  tab.click("Undo")
  expect saved_code(tab) == wicket
}

test "a double click on the empty frame leaves it empty, and a click a second later cuts it" {
  tab = pick_with_two_presses(desktop(1280, 800), "Empty frame")
  expect tab.count(css("#stage .plank")) == 0
  drag_along(tab, [(0, 0)])
  expect saved_code(tab)
    == drawn_code("o", "#######\n#o....#\n" + "#.....#\n".repeat(4) + "#######")
}

test "a double tap on a pattern adds no piece to it" {
  tab = pick_with_two_presses(phone, "Leaky Latch")
  expect saved_code(tab) == patterns.code_of(:leaky_latch)
}
