import /slow/roughing { rough_gate }
import ./drawn {
  all_pinned_but, cells_at, drawn, finished, finishing_cells, five_free, gates_near,
  just_small_enough, knot, pinched, rattle, rough, sampler,
}
import ./fix_rules { find_fixes }
import ./gate { Side }
import ./grid { Cell }
import ./model { outcome_of }
import ./notation
import ./patterns { Pattern }
import ./search { examine }
import ./sketch { Sketch }

// Runs to the end, and has the plain model check any offer.
fn finish(sketch: Sketch, may_reorder: Bool = false, budget: Int = full_effort) -> Offer? {
  var finisher = Finisher(Request { sketch, may_reorder }, budget), last = Progress {}
  while not last.is_over {
    progress = finisher.advance()
    expect last.percent <= progress.percent < 100
    if last.best is some(earlier) {
      expect progress.best is some(best) and best.changed.size <= earlier.changed.size
    }

    last = progress
  }

  if last.best is some(offer) { expect outcome_of(notation.write(offer.gate)) == :forced }
  last.best
}

fn offer_for(sketch: Sketch, may_reorder: Bool = false) -> Offer {
  finish(sketch, may_reorder) else panic("no way to finish it was found")
}

test "the rough gate is finished in its own order, also with Cherry pinned" {
  set_time_limit(2m)
  (gate, cherry) = (drawn("lwcb", rough), cells_at([(0, 0), (1, 0), (0, 1), (1, 1)]))
  expect find_fixes(gate).is_empty()
  expect offer_for(Sketch(gate)).order() == [:larch, :walnut, :cherry, :birch]
  offer = offer_for(Sketch(gate, cherry))
  expect cherry.all(cell => offer.gate.wood_at(cell) == :cherry) and offer.changed.size <= 6
}

test "five free cells are enough for the rough gate, and no four of them are" {
  offer = offer_for(five_free())
  expect offer.changed.size == 5 and offer.slides == 6
  expect [
    (drawn("lwcb", finished), 200),
    (drawn("lwcb", finished.replace(".ll..", ".lll.")), 229),
  ].has((offer.gate, examine(offer.gate, 20_000).positions))
  pinned = finishing_cells[each(0..5)]
  fewer = finishing_cells.filter(cell => cell != pinned)
  expect finish(all_pinned_but(drawn("lwcb", rough), fewer)) is none
}

test "Leaky Latch takes one cell, or two if that one is pinned" {
  (gate, cell) = (Pattern.leaky_latch.gate(), Cell { x: 2, y: 2 })
  expect offer_for(Sketch(gate)).changed == [cell]
  offer = offer_for(Sketch(gate, [cell]))
  expect offer.gate.wood_at(cell) == :oak and offer.changed.size == 2
}

test "Wicket in the wrong order, with every cell pinned, only needs the box ticked" {
  sketch = all_pinned_but(drawn("cbw", knot.replace("c", "w").replace("a", "c")), [])
  expect finish(sketch) is none
  offer = offer_for(sketch, true)
  expect offer.gate == Pattern.wicket.gate() and offer.changed.is_empty() and offer.slides == 11
}

test "Sampler is finished if its order may change" {
  expect offer_for(Sketch(drawn("lwbap", sampler)), true).changed.size <= 2
}

test "Pinched isn't finished by an opening that leaves Ash hooked" {
  offer = offer_for(Sketch(drawn("ae", pinched)))
  expect offer.changed.size == 2 and offer.gate.wood_at(Cell { x: 1, y: 1 }) == :ash
}

test "if there's a fix, the offer changes one cell at most, however little work is allowed" {
  for gate in gates_near(drawn("cba", knot)) {
    if find_fixes(gate).is_empty() { continue }
    for may_reorder in [false, true] {
      expect finish(Sketch(gate), may_reorder, budget: 1) is some(offer) and offer.changed.size <= 1
    }
  }
}

test "even with no work to spare, it finds the loosest fix that Find a fix would" {
  leaky = drawn("powbc", just_small_enough.replace("#oo.ww", ".oo.ww"))
  expect finish(all_pinned_but(leaky, [(-1, 5)]), budget: 1)?.gate
    == drawn("powbc", just_small_enough)
}

test "a gate that only the deeper search calls forced isn't offered as it stands" {
  expect finish(all_pinned_but(drawn("bwcpo", rattle), []), each(false, true)) is none
}

test "most rough 5 by 5 gates are finished, even with a tenth of the work" {
  set_time_limit(2m)
  (piece_count, may_reorder) = each((3, false), (4, true))
  finished_count = List
    .filled_by(10, seed => Sketch(rough_gate(5, piece_count, 2000 + seed)))
    .count(sketch => finish(sketch, may_reorder, full_effort / 10) is not none)
  expect finished_count > 5
}

type PieceCount = Int where 2 <= it <= 8
type Near = Int where -1 <= it <= 8

test "on any gate and pins it ends, and gives the same answer again" (
  side: Side,
  piece_count: PieceCount,
  seed: u8,
  places: List<(Near, Near)>,
  may_reorder: Bool,
) {
  set_time_limit(2m)
  sketch = Sketch(rough_gate(side, piece_count, seed), places.map(((x, y)) => Cell { x, y }))
  budget = full_effort / 200
  expect finish(sketch, may_reorder, budget) == finish(sketch, may_reorder, budget)
}
