import test_tabs { BoundingBox, BrowserTab, css, wait }
import ./drawn { code_of, knot, ring }
import ./patterns
import ./visitor {
  Device, desktop, hint, middle_of, open_on, open_workshop, phone, press_at, saved_code, tablet,
  verdict,
}

with test_tabs

test "dragging a row changes the order, the numbers on the gate and the verdict" {
  tab = open_workshop("cba", knot)
  expect tab.texts(css(".order .wood-name")) == ["Cherry", "Birch", "Ash"]
  tab.focus(css(".order li:first-child button:not(.icon)"))
  for key in ["space", "down", "down", "space"] { tab.press(key) }
  wait(1s)
  expect tab.texts(css(".order .wood-name")) == ["Birch", "Ash", "Cherry"]
  expect tab.texts(css(".order .turn")) == ["1", "2", "3"]
  expect tab.texts(css("#stage [data-wood=cherry]")) == ["3"]
  expect verdict(tab)[1] == "Cherry can come out before Birch, in 6 slides."
}

test "a piece can be removed, and brought back" {
  tab = open_workshop("cba", knot)
  tab.click("Remove Birch")
  expect saved_code(tab) == code_of("ca", knot.replace("b", "."))
  tab.click("Undo")
  expect saved_code(tab) == code_of("cba", knot)
}

test "two presses on a piece's × remove it and the next, and Undo brings each back" {
  device = desktop(1280, 800)
  tab = open_on(device, patterns.code_of(:leaky_latch))
  press_twice(tab, device, "Remove Walnut")
  expect tab.texts(css(".wood-name")) == ["Oak", "Plum", "Cherry"]
  tab.click("Undo")
  expect tab.texts(css(".wood-name")) == ["Oak", "Birch", "Plum", "Cherry"]
  tab.click("Undo")
  expect saved_code(tab) == patterns.code_of(:leaky_latch)
}

test "the gate is from four to eight cells each way" {
  tab = open_workshop("cba", knot)
  expect tab.is_disabled("Narrower") and tab.is_disabled("Shorter")
  for _ in 0..4 { tab.click("Wider") }
  tab.click("Taller")
  expect tab.texts(css(".sizes output")) == ["8", "5"] and tab.is_disabled("Wider")
  expect tab.count(css("#stage .square")) == 40
}

test "shrinking won't split a piece" {
  tab = open_workshop("a", "#######\n#...aa#\n#....a#\n#...aa#\n#.....#\n#######")
  tab.click("Narrower")
  expect hint(tab) == "That would split Ash. Every piece has to stay connected."
  expect tab.texts(css(".sizes output")) == ["5", "4"]
}

fn press_twice(tab: BrowserTab, device: Device, button: Str) {
  tab.scroll_by(css(".verdict"), 0.0, 2000.0)
  wait(1s)
  spot = middle_of(tab, button)
  for _ in 0..2 {
    press_at(tab, device, spot)
    wait(1s)
  }
}

test "on a phone, two taps on one spot add two rows or two columns, and remove no piece" {
  tab = open_on(phone, patterns.code_of(:wicket))
  press_twice(tab, phone, "Taller")
  expect tab.texts(css(".wood-name")) == ["Walnut", "Birch", "Cherry"]
  expect tab.texts(css(".sizes output")) == ["4", "6"]
  press_twice(tab, phone, "Wider")
  expect tab.texts(css(".sizes output")) == ["6", "6"]
}

test "so they do on a tablet" {
  tab = open_on(tablet, patterns.code_of(:cottage))
  press_twice(tab, tablet, "Taller")
  expect tab.texts(css(".wood-name")) == ["Larch", "Plum", "Elm", "Oak"]
  expect tab.texts(css(".sizes output")) == ["5", "7"]
}

// The furthest that any size button is from where it was, in whole pixels.
fn pixels_moved(tab: BrowserTab, places: [BoundingBox]) -> Int {
  var furthest = 0.0
  for i, box in tab.bounding_boxes(css(".sizes button")) {
    furthest = max(furthest, (box.x - places[i].x).abs() + (box.y - places[i].y).abs())
  }

  furthest.floor().to_int() else panic("it's a number")
}

// Between them, these presses drop the fixes or an offer, change the verdict, cut off a piece and
// are refused.
test "in any window, the size buttons stay where they are, whatever a press on one changes" {
  set_time_limit(2m)
  device = each(
    phone,
    tablet,
    Device { width: 320, height: 568, is_touch: true },
    Device { width: 844, height: 390, is_touch: true },
    desktop(860, 1500),
    desktop(861, 500),
    desktop(1366, 620),
  )
  (code, asked, buttons) = each(
    (code_of("ae", ring), "Find a fix", "Taller Wider Shorter Narrower"),
    (patterns.code_of(:leaky_latch), "Finish it for me", "Narrower Shorter Shorter Taller"),
  )
  tab = open_on(device, code)
  tab.click(asked)
  wait(1s)
  tab.focus("Taller")
  places = tab.bounding_boxes(css(".sizes button"))
  expect places.all(box => box.x >= 0.0 and box.x + box.width <= F64(device.width))
  for button in buttons.words() {
    press_at(tab, device, middle_of(tab, button))
    expect pixels_moved(tab, places) == 0
    wait(1s)
    expect pixels_moved(tab, places) == 0
  }

  expect tab.is_enabled("Undo")
}
