import ./by_hand { every_try }
import ./drawn { closed_pocket, drawn, knot, offset }
import ./patterns { Pattern }

fn bench_of(pattern: Pattern, layout: Layout) -> Bench {
  Bench.of(pattern.gate(), layout) else panic("the pieces fit")
}

test "a piece from the heap comes in by an opening, a cell at a time" {
  route = route_home(Bench.heaped(Pattern.wicket.gate()), 2) else panic("Cherry goes in")
  expect route.all(leg => leg.way == :right)
  expect route.map(leg => leg.layout[2])
    == [offset(-4, 0), offset(-3, 0), offset(-2, 0), offset(-1, 0), offset(0, 0)]
}

expect route_home(Bench.assembled(Pattern.wicket.gate()), 1)?.size == 0

// Kissing Gate's order is Birch, Walnut, Cherry, Plum, Oak.
test "there's no route to a position that's locked, though the outline is clear" {
  bench = bench_of(:kissing_gate, [none, none, offset(0, 0), offset(0, 0), offset(0, -4)])
  expect Bench.of(bench.gate, [none, offset(0, 0), offset(0, 0), offset(0, 0), offset(0, -4)])
    is not none
  expect route_home(bench, 1) is none
}

test "wherever a friend has got to, there's a route just when their own hands could get there" {
  set_time_limit(2m)
  benches = every_try(drawn("cba", knot)).map(attempt => attempt.0)
  made = Set.of(benches.map(bench => bench.layout))
  var locked = 0
  for bench in benches {
    for piece in 0..3 {
      var goal = copy bench.layout
      goal[piece] = home
      route = route_home(bench, piece) else {
        expect not made.has(goal)
        if Bench.of(bench.gate, goal) is not none { locked += 1 }
        continue
      }

      expect made.has(goal) and (route.last()?.layout else bench.layout) == goal
    }
  }

  expect locked > 0
}

// Slides can't make this position, or take it apart, but a saved try can have it.
test "there's no route from a position that's locked" {
  bench = Bench.of(drawn("bac", closed_pocket), [offset(4, 3), offset(0, 3), offset(1, -3)])
    else panic("the pieces fit")
  expect route_home(bench, 2) is none
}
