import test_tabs { css, wait }
import ./drawn { drawn_code, knot }
import ./patterns
import ./visitor { desktop, open_on, open_workshop, press_twice, saved_code, verdict }

with test_tabs

test "dragging a row changes the order, the numbers on the gate and the verdict" {
  tab = open_workshop("cba", knot)
  expect tab.texts(css(".order .wood-name")) == ["Cherry", "Birch", "Ash"]
  tab.focus(css(".order li:first-child button:not(.icon)"))
  for key in ["space", "down", "down", "space"] { tab.press(key) }
  wait(1s)
  expect tab.texts(css(".order .wood-name")) == ["Birch", "Ash", "Cherry"]
  expect tab.texts(css(".order .turn")) == ["1", "2", "3"]
  expect tab.texts(css("#stage [data-wood=cherry]")) == ["3"]
  expect verdict(tab)[1] == "Cherry can come out before Birch, in 6 slides."
}

test "a piece can be removed, and brought back" {
  tab = open_workshop("cba", knot)
  tab.click("Remove Birch")
  expect saved_code(tab) == drawn_code("ca", knot.replace("b", "."))
  tab.click("Undo")
  expect saved_code(tab) == drawn_code("cba", knot)
}

test "two presses on a piece's × remove it and the next, and Undo brings each back" {
  device = desktop(1280, 800)
  tab = open_on(device, patterns.code_of(:leaky_latch))
  press_twice(tab, device, "Remove Walnut")
  expect tab.texts(css(".wood-name")) == ["Oak", "Plum", "Cherry"]
  tab.click("Undo")
  expect tab.texts(css(".wood-name")) == ["Oak", "Birch", "Plum", "Cherry"]
  tab.click("Undo")
  expect saved_code(tab) == patterns.code_of(:leaky_latch)
}
