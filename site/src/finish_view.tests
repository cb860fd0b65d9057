// An offer on the board.
import test_tabs { BrowserTab, css, wait }
import ./drawn { drawn, finishing_cells, five_free, knot, rough }
import ./patterns { Pattern }
import ./sketch { Sketch }
import ./visitor {
  drag_along, drawing, hint, marked_cells, open_sketch, pins_shown, press_along, saved_code,
  verdict,
}

with test_tabs

fn offering(sketch: Sketch) -> BrowserTab {
  tab = open_sketch(sketch)
  tab.click("Finish it for me")
  wait(1s)
  tab
}

fn marks(tab: BrowserTab) -> List<(Int, Int)> { marked_cells(tab, ".changed") }

test "the board flips between my gate and the one that Use it gives, with its changes marked" {
  sketch = Sketch(Pattern.leaky_latch.gate())
  mine = drawing(open_sketch(sketch))
  tab = offering(sketch)
  offered = drawing(tab)
  expect offered != mine and marks(tab) == [(2, 2)]
  tab.click("Mine")
  expect drawing(tab) == mine
    and marks(tab) == []
    and tab.attribute("Mine", "aria-pressed") == "true"
  tab.click("Offer")
  expect drawing(tab) == offered and saved_code(tab) == sketch.write()
  tab.click("Mine")
  tab.click("Use it")
  expect drawing(tab) == offered and marks(tab) == []
}

test "changes to the frame are marked too, and the board says which cells are changed" {
  tab = offering(five_free())
  expect marks(tab) == finishing_cells
  tab.press_in("Carving board", "right")
  expect tab.texts(css("#carving-keys span"))
    == ["Row 1, column 2: Birch. The offer changes this cell."]
  tab.press("right")
  expect tab.texts(css("#carving-keys span")) == ["Row 1, column 3: Birch, pinned."]
}

test "an offer's pegs have its own order, and the list still has mine" {
  tab = open_sketch(Sketch(drawn("abc", knot)))
  for button in ["It may change my order", "Finish it for me"] { tab.click(button) }
  wait(1s)
  expect tab.texts(css("#stage [data-wood=cherry]")) == ["1"]
  expect tab.texts(css(".wood-name")) == ["Ash", "Birch", "Cherry"]
}

test "Watch and Slide by hand show my own gate, and lead back to the offer" {
  tab = offering(five_free())
  tab.click("Mine")
  mine = drawing(tab).filter(outline => outline?.starts_with("M") == true)
  tab.click("Offer")
  tab.click(each("Watch", "Slide by hand"))
  expect drawing(tab) == mine and marks(tab) == [] and verdict(tab)[0] == "There's a shortcut"
  tab.click("See the offer")
  expect marks(tab) == finishing_cells and tab.is_focused(css(".finish"))
}

test "a cut on the offer flips to my gate first, and the next one cuts mine and drops the offer" {
  tab = offering(five_free())
  tab.click("Chisel")
  expect hint(tab).starts_with("This is the offer,")
  drag_along(tab, [(0, 0)])
  expect saved_code(tab) == five_free().write() and marks(tab) == [] and tab.is_visible("Use it")
  expect hint(tab) == "This is your own gate. Cutting it will drop the offer."
  drag_along(tab, [(0, 0)])
  expect saved_code(tab)
    == five_free()
      .with_gate(drawn("lwcb", rough.replace("#\n#ccbb.#\n#cc", "#\n#.cbb.#\n#cc")))
      .write()
  expect not tab.is_visible("Use it")
}

test "pinning a changed cell of the offer pins my own" {
  gate = Pattern.leaky_latch.gate()
  tab = offering(Sketch(gate))
  tab.click("Pin")
  drag_along(tab, [(2, 2)])
  expect saved_code(tab).starts_with(Sketch(gate).write()) and pins_shown(tab) == [(2, 2)]
  expect not tab.is_visible("Use it")
}

test "an offer that comes in the middle of a stroke neither moves the board nor gets into the cut" {
  tab = open_sketch(five_free())
  tab.resize(each(880, 1100, 1250), 700)
  tab.click("Finish it for me")
  before = tab.bounding_box(css("#stage"))
  press_along(tab, [(3, 0), (4, 0)])
  wait(1s)
  expect tab.is_visible("Use it") and marks(tab) == [] and tab.bounding_box(css("#stage")) == before
  tab.pointer_up()
  grown = drawn("lwcb", rough.replace("#\n#ccbb.#\n#cc", "#\n#ccbbb#\n#cc"))
  expect saved_code(tab) == five_free().with_gate(grown).write() and not tab.is_visible("Use it")
}

test "on a phone, the board and the offer's buttons are on the screen together" {
  set_time_limit(2m)
  (width, height) = each((320, 568), (360, 640), (390, 800), (740, 360), (915, 412))
  tab = open_sketch(Sketch(drawn("abc", knot)))
  tab.resize(width, height)
  for button in ["It may change my order", "Finish it for me"] { tab.click(button) }
  wait(1s)
  for target in ["#stage .frame", ".finish > .row"] {
    box = tab.bounding_box(css(target))
    expect box.y >= 0.0 and box.y + box.height <= F64(height)
  }

  expect tab.is_visible("Use it") and not tab.overflows_horizontally(css("html"))
}
