// A friend who rebuilds a gate by undoing its solution, with only the moves that the page gives
// them. The page never runs this. It's here to prove that a sound gate can be put back together.
import ./bench { Bench, can_enter, is_ahead }
import ./gate { Gate }
import ./grid { Direction }
import ./physics {
  Layout, Offset, are_held, is_possible, is_slide, jumps_queue, keeps_order, leaves_none_hooked,
  rest_can_follow,
}
import ./replay { Replay }
import ./search { examine }
import ./sliding { Push, home, is_push, shifted }

// Returns none if the search doesn't call the gate forced.
pub fn rebuild(gate: Gate, limit: Int) -> Bench? {
  claim if examine(gate, limit) returns finding and finding.verdict is :forced(_) {
    result is some(bench)
      and bench.gate == gate
      and bench.is_whole()
      and every place in bench.layout { place == home }
  }

  :forced(solution) = examine(gate, limit).verdict else return none
  var bench = Bench.heaped(gate)
  for step in reverse 0..solution.pushes.size {
    invariant bench.gate == gate and bench.layout == solution.layouts[step]

    // The order is forced, so a step frees at most one piece, which can come back in by itself.
    prove not jumps_queue(solution.layouts[step], solution.layouts[step + 1])
    bench = try undo(bench, solution.layouts[step], solution.pushes[step].way)
  }

  bench
}

// Takes back a slide from `goal`, which may have freed a piece.
fn undo(bench: Bench, goal: Layout, way: Direction) -> Bench? {
  proved require is_slide(bench.gate, goal, way, bench.layout)
    and not jumps_queue(goal, bench.layout)
  proved require is_possible(bench.gate, goal) and are_held(bench.gate, goal)
  proved require leaves_none_hooked(bench.gate, goal, way, bench.layout)
  claim result is some(undone) and undone.gate == bench.gate and undone.layout == goal

  back = way.opposite()
  for piece, place in goal {
    invariant every kept in 0..piece { goal[kept] is none or bench.layout[kept] is not none }

    if place is some(at) and bench.layout[piece] is none {
      start = shifted(at, way)
      prove can_enter(bench, Push { piece, way: back }, start, goal)
        and is_ahead(at, start, back, 1)
      entered = (try bench.entrance(piece, at)).steps[1]
      return push_to(entered, goal, back)
    }
  }

  push_to(bench, goal, back)
}

// Makes a slide of several pieces, by pushing each in turn.
fn push_to(bench: Bench, goal: Layout, way: Direction) -> Bench? {
  proved require is_slide(bench.gate, bench.layout, way, goal)
  claim result is some(done) and done.gate == bench.gate and done.layout == goal

  var now = copy bench
  for piece in 0..goal.size {
    invariant now.gate == bench.gate and is_slide(bench.gate, now.layout, way, goal)
    invariant every done in 0..piece { now.layout[done] == goal[done] }

    if now.layout[piece] == goal[piece] { continue }
    next = try now.after(Push { piece, way })
    proof rest_can_follow(bench.gate, now.layout, way, next.layout, goal)
    now = next
  }

  now
}
