import test_tabs { BrowserTab, becomes_true, css, open_tab, wait }
import ./drawn {
  all_pinned_but, cells_at, drawn, drawn_code, finished, five_free, knot, pinched, ring, rough,
}
import ./patterns { Pattern }
import ./sketch { Sketch }
import ./visitor { open_sketch, open_workshop, saved_code, verdict }

with test_tabs

const box = "It may change my order"

fn said(tab: BrowserTab) -> Text { tab.texts(css(".finish > p")).join(" ") }

fn finish(tab: BrowserTab) -> Text {
  tab.click("Finish it for me")
  expect becomes_true(10s, () => not tab.is_visible("Stop"))
  said(tab)
}

test "it comes with every verdict but forced, and its box starts unticked" {
  (order, picture) = each(
    ("lwcb", rough),
    ("ae", pinched),
    ("ae", ring),
    ("cba", knot),
    ("", "######\n#....#\n#....#\n#....#\n#....#\n######"),
  )
  tab = open_workshop(order, picture)
  is_offered = verdict(tab)[0] is not "The order is forced" | "Cut some pieces"
  expect tab.is_visible("Finish it for me") == is_offered
  if is_offered { expect not tab.is_checked(box) }
}

test "the rough gate gets the same offer after a reload, which is only mine once I use it" {
  set_time_limit(4m)
  tab = open_workshop("lwcb", rough)
  sentence = finish(tab)
  expect sentence.starts_with("Changes ") and not sentence.contains("order")
  tab.reload()
  wait(1s)
  expect saved_code(tab) == drawn_code("lwcb", rough) and said(tab) == ""
  expect finish(tab) == sentence and verdict(tab)[0] == "There's a shortcut"
  tab.click("Use it")
  wait(1s)
  slides = sentence.cut_text(" in ").1 else panic("it counts its slides")
  expect verdict(tab)[0] == "The order is forced" and verdict(tab)[1].ends_with(" in {slides}")
  expect saved_code(tab).ends_with("-lwcb") and said(tab) == ""
  tab.click("Undo")
  expect saved_code(tab) == drawn_code("lwcb", rough)
    and said(tab) == ""
    and tab.is_disabled("Undo")
}

test "Keep mine drops the offer, and Use it keeps the pins" {
  tab = open_sketch(five_free())
  expect finish(tab) == "Changes 5 cells, and comes apart in 6 slides."
  tab.click("Keep mine")
  expect said(tab) == "" and saved_code(tab) == five_free().write() and tab.is_disabled("Undo")
  _ = finish(tab)
  tab.click("Use it")
  expect [finished, finished.replace(".ll..", ".lll.")].any(
    picture => saved_code(tab) == five_free().with_gate(drawn("lwcb", picture)).write()
  )
}

test "Wicket in the wrong order, with every cell pinned, is only finished with the box ticked" {
  sketch = all_pinned_but(drawn("cbw", knot.replace("c", "w").replace("a", "c")), [])
  tab = open_sketch(sketch)
  expect finish(tab)
    == `No way to finish it was found. Try fewer pins, or tick "It may change my order".`
  tab.click(box)
  expect finish(tab)
    == "Changes no cells, and comes apart in 11 slides. The new order is Walnut, Birch, Cherry."
  tab.click("Use it")
  expect saved_code(tab) == sketch.with_gate(Pattern.wicket.gate()).write()
}

test "Stop offers nothing if it has found nothing, and nothing comes later" {
  tab = open_workshop("lwcb", rough)
  tab.click("Finish it for me")
  expect said(tab) == "Looking for a way to finish it…"
  tab.click("Stop")
  wait(10s)
  expect said(tab) == `No way to finish it was found. Try ticking "It may change my order".`
  expect tab.is_focused(css(".finish"))
  tab.click("Close")
  expect said(tab) == ""
}

fn percent(tab: BrowserTab) -> Int {
  tab.attribute(css(".finish progress"), "value")?.to_int()
    else panic("it shows how far it has got")
}

test "it shows how far it has got, and Stop offers the best so far" {
  set_time_limit(2m)
  tab = open_workshop("lwcb", rough)
  tab.click("Finish it for me")
  expect percent(tab) == 0
  while not said(tab).starts_with("Found a way") { wait(20ms) }
  expect percent(tab) > 0 and not tab.is_visible("Use it")
  cells = said(tab).words().list()[5]
  tab.click("Stop")
  expect said(tab).starts_with("Changes {cells} cells,")
  tab.click("Use it")
  wait(1s)
  expect verdict(tab)[0] == "The order is forced"
}

type Change = chisel | pin | tick | undo | pin_elsewhere

test "any change ends it and drops its offer, even once that change is taken back" {
  set_time_limit(2m)
  (change, has_offer) = (Change.all[each(0..5)], each(false, true))
  sketch = if has_offer { five_free() } else { Sketch(drawn("lwcb", rough)) }
  tab = open_sketch(sketch)
  for button in ["Wider", "Narrower"] { tab.click(button) }
  wait(1s)
  if has_offer { _ = finish(tab) } else { tab.click("Finish it for me") }
  wait(30ms)
  expect tab.is_visible(if has_offer { "Use it" } else { "Stop" })
  if has_offer and change == :chisel { tab.click("Mine") }
  other = if change == :pin_elsewhere { open_tab("/") } else { tab }
  match change {
    :chisel | :pin | :pin_elsewhere => {
      other.click(if change == :chisel { "Chisel" } else { "Pin" })
      other.press_in("Carving board", "space")
    }
    :tick => tab.click(box)
    :undo => tab.click("Undo")
  }

  expect said(tab) == ""
  other.click(if change == :tick { box } else if change == :undo { "Redo" } else { "Undo" })
  wait(10s)
  expect said(tab) == "" and saved_code(tab) == sketch.write()
}

test "it goes on while the maker watches their own gate" {
  tab = open_sketch(five_free())
  tab.click("Finish it for me")
  tab.click("Watch")
  expect tab.is_visible("Stop")
  wait(1s)
  expect said(tab) == "Changes 5 cells, and comes apart in 6 slides."
}

test "with Cherry pinned, the rough gate always gets this very offer" {
  set_time_limit(4m)
  sketch = Sketch(drawn("lwcb", rough), cells_at([(0, 0), (1, 0), (0, 1), (1, 1)]))
  offered = """
    ####..#
    #ccbb.#
    #cccbb#
    #wwww.#
    .llww.#
    .ll...#
    #######
    """
  tab = open_sketch(sketch)
  expect finish(tab) == "Changes 6 cells, and comes apart in 6 slides."
  tab.click("Use it")
  wait(1s)
  expect saved_code(tab) == sketch.with_gate(drawn("lwcb", offered)).write()
  expect verdict(tab)[0] == "The order is forced"
  expect verdict(tab)[1].starts_with("The search tried all 223 positions,")
}
