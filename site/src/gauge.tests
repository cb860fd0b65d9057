import random
import ./drawn { barred, dogleg, drawn, hook, knot, pinched, rattle, ring, rough }
import ./gate { Gate }
import ./patterns { Pattern }
import ./search { examine }

fn grade_of(gate: Gate, may_reorder: Bool = false, limit: Int = 20_000) -> Grade? {
  var gauge = Gauge(Draft.of(gate), gate.pieces.size, may_reorder)
  gauge.grade(Draft.of(gate), 1000, limit)
}

test "a pattern passes just if the search calls it forced, and has as many positions" {
  gate = Pattern.all[each(0..6)].gate()
  (grade, finding) = (grade_of(gate) else panic("it's small"), examine(gate, 20_000))
  expect (grade.faults == 0) == (finding.verdict is :forced(_))
  if grade.faults == 0 { expect grade.positions == finding.positions }
}

test "a shortcut, a trapped piece and a hook are all faults, and a change of direction isn't" {
  (order, picture) =
    each(("lwcb", rough), ("ae", pinched), ("ae", ring), ("ae", hook), ("bae", barred))
  expect grade_of(drawn(order, picture), each(false, true))?.faults != 0
  expect grade_of(drawn("ae", dogleg))?.faults == 0
}

test "it finds the order that a gate is forced in, if it may" {
  expect grade_of(drawn("bac", knot))?.faults != 0
  expect grade_of(drawn("bac", knot), true) == Grade { faults: 0, order: [2, 0, 1], positions: 96 }
}

test "it counts a large gate's positions" {
  expect grade_of(drawn("bwcpo", rattle))
    == Grade { faults: 0, order: [0, 1, 2, 3, 4], positions: 23_159 }
}

test "a turn with more positions than the limit is a fault" {
  // A peg can be at any of 16 cells, or in the opening.
  peg = drawn("a", "######\n#a....\n#....#\n#....#\n#....#\n######")
  expect grade_of(peg, limit: 17)?.faults == 0 and grade_of(peg, limit: 16)?.faults != 0
}

// One gauge grades every draft of a walk, as it does in use. The walk keeps near to sound gates,
// where a mistake would show.
test "as cells change, it passes just the gates that the search calls forced" (seed: u16) {
  set_time_limit(2m)
  var rng = random.new(seed)
  starts = [
    drawn("cba", knot),
    drawn("ae", dogleg),
    drawn("ae", hook),
    drawn("bae", barred),
    Pattern.cottage.gate(),
  ]
  mine = starts[rng.below(starts.size)]
  (cells, turns) = (mine.frame.cells(), List.filled_by(mine.pieces.size, turn => turn))
  var draft = Draft.of(mine)
  var gauges = [false, true].map(may_reorder => Gauge(draft, turns.size, may_reorder))
  for _ in 0..60 {
    at = rng.below(cells.size)
    var next = copy draft
    if mine.frame.can_open(cells[at]) {
      next.fills[at] = solid + empty - next.fills[at]
    } else if next.fills[at] != solid {
      next.fills[at] = turns.get(rng.below(turns.size + 1)) else empty
    }

    gate = next.to_gate(mine, turns) else continue
    finding = examine(gate, 20_000)
    passed = Grade { faults: 0, order: turns, positions: finding.positions }
    is_forced = finding.verdict is :forced(_)
    expect gauges[0].grade(next, 0, 20_000) == if is_forced { some(passed) } else { none }
    freed = gauges[1].grade(next, 0, 20_000)
    expect (freed == passed) == is_forced
    if freed is some(grade) {
      expect examine(next.to_gate(mine, grade.order) else panic("it's whole"), 20_000).verdict
        is :forced(_)
    }

    if freed is not none or finding.verdict is :hooked(_) { draft = next }
  }
}
