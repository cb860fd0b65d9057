// The second half of a double click or tap, whose first half closed a dialog.
import test_tabs { BrowserTab, css, wait }
import ./patterns { Pattern }
import ./visitor { desktop, middle_of, open_on, phone, press_at, saved_code, tablet }

with test_tabs

const wicket = patterns.code_of(:wicket)

// All that a stray press could change.
fn state_of(tab: BrowserTab) -> List<Text> {
  [saved_code(tab), tab.address(), "{tab.count(css("dialog, .carried"))}"]
    + tab.texts(css("[aria-selected=true], [aria-pressed=true], :focus"))
}

test "whichever button closes whichever dialog, a second press there does nothing" {
  set_time_limit(2m)
  device = each(phone, tablet, desktop(1366, 650))
  tab = open_on(device, wicket)
  in_gallery = ["Empty frame"] + Pattern.all.map(pattern => pattern.title) + ["Cancel"]
  for button in in_gallery + ["Done", "Try it yourself"] {
    tab.click(if in_gallery.has(button) { "New gate" } else { "Hand it to a friend" })
    tab.focus(button)
    wait(500ms)
    (x, y) = middle_of(tab, button)
    press_at(tab, device, (x, y))
    wait(400ms)
    before = state_of(tab)
    expect tab.count(css("dialog")) == 0

    // A hand is never quite still.
    press_at(tab, device, (x + 4.0, y - 3.0))
    wait(500ms)
    expect (button, state_of(tab)) == (button, before)
  }
}

type Other = later | elsewhere | after_a_key

// At this size, "Empty frame" is over the board.
test "any other press works as ever" {
  other = Other.all[each(0..3)]
  device = desktop(1280, 800)
  tab = open_on(device, wicket)
  tab.click("New gate")
  wait(1s)
  (x, y) = middle_of(tab, "Empty frame")
  if other == :after_a_key {
    tab.press_in("Empty frame", "enter")
  } else {
    press_at(tab, device, (x, y))
  }

  wait(if other == :later { 550ms } else { 100ms })
  press_at(tab, device, (if other == :elsewhere { x + 40.0 } else { x }, y))
  expect tab.texts(css(".wood-name")) == ["Oak"]
}

test "so does a press where one has just done nothing in a dialog that Escape then closed" {
  device = desktop(1280, 800)
  tab = open_on(device, wicket)
  tab.click("New gate")
  wait(1s)
  spot = middle_of(tab, css("dialog > p"))
  press_at(tab, device, spot)
  tab.press("escape")
  wait(100ms)
  press_at(tab, device, spot)
  expect tab.is_focused("Carving board")
}

test "a key presses a button straight after a second press that was dragged away" {
  device = desktop(1280, 800)
  tab = open_on(device, wicket)
  for button in ["New gate", "Empty frame"] { tab.click(button) }
  tab.pointer_down()
  tab.point_at(css("#stage"), 3.5, 3.5)
  tab.press_in("Wider", "enter")
  tab.pointer_up()
  expect tab.texts(css(".sizes output")) == ["6", "5"] and tab.count(css("#stage .plank")) == 0
}
