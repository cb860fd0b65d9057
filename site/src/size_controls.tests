import test_tabs { BoundingBox, BrowserTab, css, wait }
import ./drawn { drawn_code, knot, ring }
import ./patterns
import ./visitor {
  Device, desktop, hint, middle_of, open_on, open_workshop, phone, press_at, press_twice, tablet,
}

with test_tabs

test "the gate is from four to eight cells each way" {
  tab = open_workshop("cba", knot)
  expect tab.is_disabled("Narrower") and tab.is_disabled("Shorter")
  for _ in 0..4 { tab.click("Wider") }
  tab.click("Taller")
  expect tab.texts(css(".sizes output")) == ["8", "5"] and tab.is_disabled("Wider")
  expect tab.count(css("#stage .square")) == 40
}

test "shrinking won't split a piece" {
  tab = open_workshop("a", "#######\n#...aa#\n#....a#\n#...aa#\n#.....#\n#######")
  tab.click("Narrower")
  expect hint(tab) == "That would split Ash. Every piece has to stay connected."
  expect tab.texts(css(".sizes output")) == ["5", "4"]
}

test "on a phone, two taps on one spot add two rows or two columns, and remove no piece" {
  tab = open_on(phone, patterns.code_of(:wicket))
  press_twice(tab, phone, "Taller")
  expect tab.texts(css(".wood-name")) == ["Walnut", "Birch", "Cherry"]
  expect tab.texts(css(".sizes output")) == ["4", "6"]
  press_twice(tab, phone, "Wider")
  expect tab.texts(css(".sizes output")) == ["6", "6"]
}

test "so they do on a tablet" {
  tab = open_on(tablet, patterns.code_of(:cottage))
  press_twice(tab, tablet, "Taller")
  expect tab.texts(css(".wood-name")) == ["Larch", "Plum", "Elm", "Oak"]
  expect tab.texts(css(".sizes output")) == ["5", "7"]
}

// The furthest that any size button is from where it was, in whole pixels.
fn pixels_moved(tab: BrowserTab, places: [BoundingBox]) -> Int {
  var furthest = 0.0
  for i, box in tab.bounding_boxes(css(".sizes button")) {
    furthest = max(furthest, (box.x - places[i].x).abs() + (box.y - places[i].y).abs())
  }

  furthest.floor().to_int() else panic("it's a number")
}

// Between them, these presses drop the fixes or an offer, change the verdict, cut off a piece and
// are refused.
test "in any window, the size buttons stay where they are, whatever a press on one changes" {
  set_time_limit(2m)
  device = each(
    phone,
    tablet,
    Device { width: 320, height: 568, is_touch: true },
    Device { width: 844, height: 390, is_touch: true },
    desktop(860, 1500),
    desktop(861, 500),
    desktop(1366, 620),
  )
  (code, asked, buttons) = each(
    (drawn_code("ae", ring), "Find a fix", "Taller Wider Shorter Narrower"),
    (patterns.code_of(:leaky_latch), "Finish it for me", "Narrower Shorter Shorter Taller"),
  )
  tab = open_on(device, code)
  tab.click(asked)
  wait(1s)
  tab.focus("Taller")
  places = tab.bounding_boxes(css(".sizes button"))
  expect places.all(box => box.x >= 0.0 and box.x + box.width <= F64(device.width))
  for button in buttons.words() {
    press_at(tab, device, middle_of(tab, button))
    expect pixels_moved(tab, places) == 0
    wait(1s)
    expect pixels_moved(tab, places) == 0
  }

  expect tab.is_enabled("Undo")
}
