import ./advice { advise }
import ./by_hand { every_try }
import ./drawn { closed_pocket, dogleg, drawn, gates_near, knot }
import ./homing { route_home }
import ./patterns { Pattern }
import ./search { examine, layouts_of }

// Each position that's drawn on the way, if there's a route.
fn steps_home(bench: Bench, piece: Int) -> List<Bench>? {
  var motion = Motion(bench), wanted = copy bench.layout
  wanted[piece] = home
  motion.bring_home(piece, try route_home(bench, piece))
  expect motion.bench.layout == wanted and motion.shown == bench
  motion.backlog
}

test "wherever a friend has got to, each route can be followed" {
  set_time_limit(2m)
  for (bench, _) in every_try(drawn("cba", knot)) {
    for piece in 0..3 { _ = steps_home(bench, piece) }
  }
}

// These are all the positions that a hint with a button can be pressed at.
test "so can each route on the sound patterns, and there's one whenever the others are home" {
  set_time_limit(2m)
  gate = each(Pattern.wicket, :cottage, :orchard, :kissing_gate, :old_rectory).gate()
  for layout in layouts_of(gate) else panic("the pattern is sound") {
    bench = Bench.of(gate, layout) else panic("the search has been there")
    due = layout.find_last_where(place => place is none)
    for piece in 0..layout.size {
      if due is some(next) and next != piece { continue }
      astray = layout.count(place => place is some(at) and at != home)
      is_only_astray = astray == if layout[piece] is some(at) and at != home { 1 } else { 0 }
      expect steps_home(bench, piece) is not none or not is_only_astray
    }
  }
}

// Birch can't pass Cherry, which is waiting in the opening that it comes in by.
test "a piece that's in the way slides out, and comes back to where it was" {
  waiting = Offset { x: -4, y: 0 }
  bench = Bench.of(Pattern.wicket.gate(), [none, none, waiting]) else panic("Cherry fits")
  steps = steps_home(bench, 1) else panic("Birch goes in")
  expect steps.any(step => step.layout[2] is none)
  expect steps.last()?.layout == [none, some(home), some(waiting)]
}

// Birch is hooked if it slides out by itself here, and free if it's shoved out.
const hooked_unless_shoved = """
  ##..#..#
  .cc.cc..
  .cccc..#
  .aaac..#
  .a.ccc.#
  #abaccc#
  .aaacc.#
  #......#
  """

test "a piece that only slides free if it's shoved out is shoved out" {
  down = Offset { x: 0, y: 2 }
  bench =
    Bench.of(drawn("bac", hooked_unless_shoved), [down, down, none]) else panic("the pieces fit")
  steps = steps_home(bench, 2) else panic("Cherry goes in")
  expect steps.any(step => step.layout[0] is none)
}

test "a forced gate with hooks in it can be rebuilt by hints and Put it there alone" {
  set_time_limit(2m)
  (order, picture) = each(("bac", closed_pocket), ("bac", hooked_unless_shoved), ("ae", dogleg))
  forced =
    gates_near(drawn(order, picture)).filter(gate => examine(gate, 2000).verdict is :forced(_))
  expect forced.size > 10
  for gate in forced {
    var motion = Motion(Bench.heaped(gate))
    for _ in gate.pieces {
      advice = advise(motion.bench) else panic("a piece is still out")
      expect advice.can_put
      motion.bring_home(
        advice.piece,
        route_home(motion.bench, advice.piece) else panic("it's refused"),
      )
    }

    expect motion.bench.is_whole()
  }
}
