// A friend's try at a link, which is saved in their browser.
import json
import random
import test_tabs { BrowserTab, css, wait }
import ./grid { Direction }
import ./patterns { Pattern, code_of }
import ./physics { Offset }
import ./visitor {
  carry_in, drawn_at, hint, key_of, open_link, point_at_cell, press_along, saved_code, slide,
  verdict,
}

with test_tabs

fn heap(tab: BrowserTab) -> List<Text> { tab.texts(css(".heap button")) }

// Cherry is just inside the left opening.
fn start_wicket() -> BrowserTab {
  tab = open_link(Pattern.wicket.gate())
  carry_in(tab, "Cherry", Offset { x: -4, y: 0 })
  tab
}

fn finish_wicket(tab: BrowserTab) {
  slide(tab, "Cherry", ["right", "right", "up", "right", "right"])
  carry_in(tab, "Birch", Offset { x: -2, y: -1 })
  slide(tab, "Birch", ["right", "right"])
  carry_in(tab, "Walnut", Offset { x: -3, y: 1 })
  slide(tab, "Walnut", ["right"])
  slide(tab, "Birch", ["down"])
  slide(tab, "Walnut", ["right", "up"])
  slide(tab, "Cherry", ["left"])
  slide(tab, "Birch", ["left"])
  slide(tab, "Cherry", ["down"])
  slide(tab, "Walnut", ["right"])
}

type Return = reload | back | link

fn leave_and_return(tab: BrowserTab, way: Return) {
  address = tab.address()
  match way {
    :reload => tab.reload()
    :back => {
      tab.click("Carve your own")
      tab.back()
    }
    :link => {
      tab.visit("/")
      tab.visit(address)
    }
  }

  wait(1s)
}

test "a friend comes back to their try, with the piece that was in the air on the heap" {
  set_time_limit(2m)
  way = each(Return.reload, :back)
  tab = start_wicket()
  tab.click("Pick up Birch")
  leave_and_return(tab, way)
  expect drawn_at(tab, "cherry") == "-4 0" and heap(tab) == ["B", "W"]
  expect hint(tab).starts_with("1 of 3 in.") and tab.count(css(".carried")) == 0
  finish_wicket(tab)
  leave_and_return(tab, way)
  expect verdict(tab)[0] == "The gate is whole"
}

test "starting over empties that link's try, and no other" {
  (wicket, cottage) = (start_wicket(), open_link(Pattern.cottage.gate()))
  carry_in(cottage, "Oak", Offset { x: -5, y: -1 })
  wicket.click("Start over")
  for tab in [wicket, cottage] { leave_and_return(tab, :reload) }
  expect heap(wicket) == ["B", "C", "W"]
  expect heap(cottage) == ["E", "L", "P"] and drawn_at(cottage, "oak") == "-5 -1"
}

// Cottage's order is Larch, Plum, Elm, Oak.
test "a try that's been saved keeps its meaning" {
  tab = open_link(Pattern.cottage.gate())
  tab.store(:local, key_of(Pattern.cottage.gate()), `[null,null,{"x":-3,"y":1},{"x":0,"y":0}]`)
  tab.reload()
  expect heap(tab) == ["L", "P"] and (drawn_at(tab, "elm"), drawn_at(tab, "oak")) == ("-3 1", "0 0")
}

test "a spoiled try starts from the heap, and the next move is saved" {
  set_time_limit(2m)
  text = each(
    "nonsense",
    `[null,null,{"x":0,"y":0}]`,
    `[null,null,null,{"x":1,"y":0}]`,
    `[null,null,{"x":0,"y":0},{"x":0,"y":-1}]`,
    `[null,null,null,{"x":8,"y":0}]`,
    `[null,null,null,{"x":9223372036854775807,"y":-9223372036854775808}]`,
  )
  tab = open_link(Pattern.cottage.gate())
  tab.store(:local, key_of(Pattern.cottage.gate()), text)
  leave_and_return(tab, :reload)
  expect heap(tab) == ["E", "L", "O", "P"] and tab.count(css("#stage .plank:not(.is-out)")) == 0
  carry_in(tab, "Oak", Offset { x: -5, y: -1 })
  leave_and_return(tab, :reload)
  expect heap(tab) == ["E", "L", "P"]
}

test "the puzzle still plays where the browser won't save" {
  tab = open_link(Pattern.wicket.gate())
  tab.set_storage_full(true)
  carry_in(tab, "Cherry", Offset { x: -4, y: 0 })
  finish_wicket(tab)
  expect verdict(tab)[0] == "The gate is whole"
    and tab.stored(:local, key_of(Pattern.wicket.gate())) is none
}

test "a drag is saved as it goes, and so is a piece that goes out" {
  tab = start_wicket()
  press_along(tab, [(-1, 2), (1, 2)])
  other = open_link(Pattern.wicket.gate())
  expect drawn_at(other, "cherry") == "-2 0"
  point_at_cell(tab, -2, 2)
  tab.pointer_up()
  leave_and_return(other, :reload)
  expect heap(other) == ["B", "C", "W"]
}

// Wicket's pieces, and where each first comes in.
table Part | label: Str | x: Int | y: Int {
  birch    | "Birch"    | -3     | -1
  cherry   | "Cherry"   | -4     | 0
  walnut   | "Walnut"   | -3     | 1
}

fn position(tab: BrowserTab) -> List<Text?> {
  Part.all.map(part => {
    if tab.is_visible("Pick up {part.label}") { none } else { some(drawn_at(tab, part.name)) }
  })
}

// A piece that's on the heap is brought in, and one that's in is pushed.
fn play(tab: BrowserTab, part: Part, way: Direction) {
  if tab.count(css(".carried")) > 0 { tab.press_in("The gate", "escape") }
  if tab.is_visible("Pick up {part.label}") {
    carry_in(tab, part.label, Offset { x: part.x, y: part.y })
  } else {
    slide(tab, part.label, [way.name])
  }
}

type Step =
  | play(Part, Direction)
  | pick_up(Part)
  | start_over
  | watch
  | slide_by_hand
  | leave(Return)

// Each step says whether it's taken in the second tab.
fn check_steps(steps: [(Bool, Step)]) {
  tabs = [start_wicket(), open_link(Pattern.wicket.gate())]
  tabs[0].store(:local, "gate", json.encode(code_of(:wicket)))
  var latest = position(tabs[0])
  for (is_second, step) in steps + [(false, Step.leave(:reload)), (true, Step.leave(:back))] {
    tab = tabs[if is_second { 1 } else { 0 }]
    before = position(tab)
    match step {
      :play(part, way) => play(tab, part, way)
      :pick_up(part) => if before[Int(part)] is none { tab.click("Pick up {part.label}") }
      :start_over => tab.click("Start over")
      :watch => {
        tab.click("Show me how")
        wait(3s)
        tab.click("Back to my try")
      }
      :slide_by_hand => {
        for button in ["Carve your own", "Slide by hand", "Start over"] { tab.click(button) }
        slide(tab, "Walnut", ["left"])
        tab.back()
        wait(1s)
      }
      :leave(way) => leave_and_return(tab, way)
    }

    match step {
      :play(..) => if position(tab) != before { latest = position(tab) }
      :start_over => latest = [none, none, none]
      :pick_up(_) | :watch => expect position(tab) == before
      :slide_by_hand | :leave(_) => expect position(tab) == latest
    }
  }

  expect saved_code(tabs[0]) == code_of(:wicket)
}

test "whatever is done in two tabs, a friend comes back to their latest move" {
  set_time_limit(2m)
  var rng = random.new(each(1, 2, 3)), steps: List<Step> = [:start_over, :watch, :slide_by_hand]
  for part in Part.all {
    steps.push(:pick_up(part))
    for way in Direction.all { steps.push(:play(part, way)) }
  }

  for way in Return.all { steps.grow_by(2, :leave(way)) }
  rng.shuffle(edit steps)
  check_steps(steps.map(step => (rng.below(2) == 1, step)))
}

test "a tab that's behind saves nothing until it moves a piece or starts over" {
  set_time_limit(2m)
  last: Step =
    each(:pick_up(:birch), :watch, :play(:cherry, :up), :play(:cherry, :right), :start_over)
  check_steps([(false, :play(:cherry, :right)), (false, :play(:cherry, :right)), (true, last)])
}

test "starting over in a tab with nothing in still empties the try" {
  (behind, ahead) = (open_link(Pattern.wicket.gate()), start_wicket())
  behind.click("Start over")
  leave_and_return(ahead, :reload)
  expect heap(ahead) == ["B", "C", "W"]
}

test "a move is saved even if this tab slept through another's" {
  tab = open_link(Pattern.wicket.gate())
  tab.click("Start over")
  tab.store(:local, key_of(Pattern.wicket.gate()), `[null,null,{"x":-4,"y":0}]`, is_heard: false)
  tab.click("Start over")
  leave_and_return(tab, :reload)
  expect heap(tab) == ["B", "C", "W"]
}
