// What the page tests have in common.
import json
import test_tabs { BrowserTab, css, open_blank_tab, wait }
import ./drawn { drawn_code }
import ./gate { Gate, Wood }
import ./grid { Direction }
import ./link
import ./physics { Layout, Offset }
import ./sketch { Sketch }

pub fn open_workshop(order: Str, picture: Str) -> BrowserTab {
  open_saved(drawn_code(order, picture))
}

pub fn open_sketch(sketch: Sketch) -> BrowserTab { open_saved(sketch.write()) }

pub data Device { width: Int, height: Int, is_touch: Bool }

pub const phone = Device { width: 390, height: 844, is_touch: true }
pub const tablet = Device { width: 820, height: 1100, is_touch: true }

pub fn desktop(width: Int, height: Int) -> Device { Device { width, height, is_touch: false } }

pub fn open_on(device: Device, code: Str) -> BrowserTab {
  tab = open_blank_tab()
  if device.is_touch { tab.add_touch_screen() }
  tab.resize(device.width, device.height)
  load(tab, code)
}

// In pixels, from the window's corner.
pub fn middle_of(tab: BrowserTab, target: Str) -> (F64, F64) {
  box = tab.bounding_box(target)
  (box.x + box.width / 2.0, box.y + box.height / 2.0)
}

// Clicks or taps a spot in the window, whatever is there by now.
pub fn press_at(tab: BrowserTab, device: Device, spot: (F64, F64)) {
  surface = css(if tab.count(css("dialog")) > 0 { "dialog" } else { "html" })
  whole = tab.bounding_box(surface)
  (x, y) = (spot.0 - whole.x, spot.1 - whole.y)
  if device.is_touch {
    tab.finger_down(surface, x, y)
    tab.finger_up()
  } else {
    tab.point_at(surface, x, y)
    tab.pointer_down()
    tab.pointer_up()
  }
}

// Scrolls to the foot of the notes, and presses the button's spot twice, a second apart.
pub fn press_twice(tab: BrowserTab, device: Device, button: Str) {
  tab.scroll_by(css(".verdict"), 0.0, 2000.0)
  wait(1s)
  spot = middle_of(tab, button)
  for _ in 0..2 {
    press_at(tab, device, spot)
    wait(1s)
  }
}

fn open_saved(code: Str) -> BrowserTab { load(open_blank_tab(), code) }

fn load(tab: BrowserTab, code: Str) -> BrowserTab {
  tab.store(:local, "gate", json.encode<Text>(code))
  tab.visit("/")
  wait(1s)
  tab
}

pub fn address_of(gate: Gate) -> Text { "/?heap={link.token_for(gate)}" }

// Where the browser keeps a friend's try at this gate.
pub fn key_of(gate: Gate) -> Text { "try/{link.token_for(gate)}" }

// Opens a friend's link. If any pieces are placed, they're saved as the try first. Each is given by
// its wood, and by how far it is from home.
pub fn open_link(gate: Gate, placed: [(Str, Int, Int)] = []) -> BrowserTab {
  layout: Layout = gate.pieces.map(piece => {
    placed.first_where(place => place.0 == piece.wood.name).map(((_, x, y)) => Offset { x, y })
  })

  tab = open_blank_tab()
  if not placed.is_empty() { tab.store(:local, key_of(gate), json.encode(layout)) }
  tab.visit(address_of(gate))
  wait(1s)
  tab
}

pub fn saved_code(tab: BrowserTab) -> Text {
  json.try_decode<Text>(tab.stored(:local, "gate") else "") else panic("no gate is saved")
}

pub fn point_at_cell(tab: BrowserTab, x: Int, y: Int) {
  tab.point_at(css("#stage"), F64(x) + 0.5, F64(y) + 0.5)
}

// Presses on the first cell and moves through the rest, without letting go.
pub fn press_along(tab: BrowserTab, path: [(Int, Int)]) {
  for i, (x, y) in path {
    point_at_cell(tab, x, y)
    if i == 0 { tab.pointer_down() }
  }
}

pub fn drag_along(tab: BrowserTab, path: [(Int, Int)]) {
  press_along(tab, path)
  tab.pointer_up()
  wait(1s)
}

// The whole cells that an element is moved by, in its `transform` or its `style`.
fn translation_of(tab: BrowserTab, selector: Str, attribute: Str) -> (Int, Int) {
  text = tab.attribute(css(selector), attribute) else panic("it has no place")
  numbers = text.cut_text("translate(").1?.cut(')').0 else panic("it isn't translated")
  [x, y] = numbers
      .replace("px", "")
      .replace(",", "")
      .words()
      .list()
      .filter_map(word => word.to_int())
    else panic("it isn't moved by whole cells")
  (x, y)
}

// The cells that these marks on the stage are on, in reading order.
pub fn marked_cells(tab: BrowserTab, marks: Str) -> List<(Int, Int)> {
  List.filled_by(tab.count(css("#stage {marks}")), i => {
    translation_of(tab, "#stage :nth-child({i + 1} of {marks})", "transform")
  })
}

pub fn pins_shown(tab: BrowserTab) -> List<(Int, Int)> { marked_cells(tab, ".pin") }

// The outlines of the frame and of each piece, and where the pins are.
pub fn drawing(tab: BrowserTab) -> List<Text?> {
  var outlines: List<Text?> = [tab.attribute(css("#stage .frame .face"), "d")]
  for wood in Wood.all {
    face = css("#stage [data-wood={wood.name}] .face")
    if tab.count(face) > 0 { outlines.push(tab.attribute(face, "d")) }
  }

  outlines + pins_shown(tab).map(((x, y)) => some("{x} {y}"))
}

pub fn hint(tab: BrowserTab) -> Text { tab.texts(css(".hint")).join(" ") }

pub fn verdict(tab: BrowserTab) -> List<Text> { tab.texts(css(".verdict > :is(h2, p)")) }

// How far a piece is drawn from where it was carved.
pub fn place_of(tab: BrowserTab, wood: Str) -> (Int, Int) {
  translation_of(tab, "#stage .plank[data-wood={wood}]", "style")
}

// The same, as "x y".
pub fn drawn_at(tab: BrowserTab, wood: Str) -> Text {
  (x, y) = place_of(tab, wood)
  "{x} {y}"
}

// Drags a piece from the heap, and holds its middle over this point of the grid.
pub fn carry_to(tab: BrowserTab, wood: Str, x: F64, y: F64) {
  tab.hover("Pick up {wood}")
  tab.pointer_down()
  tab.point_at(css("#stage"), x + 1.0, y)
  tab.point_at(css("#stage"), x, y)
}

pub fn drop_at(tab: BrowserTab, wood: Str, x: F64, y: F64) {
  carry_to(tab, wood, x, y)
  tab.pointer_up()
  wait(1s)
}

// Each place that a piece is drawn at during this time. A step that lasts under 50 ms may be
// missed.
pub fn places_seen(tab: BrowserTab, wood: Str, time: Duration) -> List<Text> {
  var seen = List<Text>()
  for _ in 0..time.ms() / 50 {
    place = drawn_at(tab, wood)
    if seen.last() != place { seen.push(place) }
    wait(50ms)
  }

  seen
}

// Carries a piece from the heap to this place by keyboard, and lets it in.
pub fn carry_in(tab: BrowserTab, wood: Str, place: Offset) {
  tab.press_in("Pick up {wood}", "enter")
  (x, y) = translation_of(tab, ".carried", "transform")
  for way in Direction.all {
    for _ in 0..way.dx * (place.x - x) + way.dy * (place.y - y) { tab.press(way.name) }
  }

  tab.press("enter")
  wait(1s)
}

pub fn slide(tab: BrowserTab, wood: Str, keys: [Str]) {
  for key in keys { tab.press_in("Slide {wood}", key) }
  wait(1s)
}
