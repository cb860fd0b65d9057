// Finds slides that bring one piece home, and end with every other piece where it was.
import ./bench { Bench }
import ./freeing { leaves_hooked }
import ./gate { Gate, Wood }
import ./grid { Direction }
import ./physics { Layout, share_a_cell }
import ./sliding { Push, count_out, home, overlap, pushed }

// `piece` and perhaps others slide one cell this way, to give this layout. One of them may come
// from the heap.
pub data Leg { piece: Int, way: Direction, layout: Layout }

// Of the other pieces that lie where this one belongs, the first by the alphabet.
pub fn wood_in_outline(bench: Bench, piece: Int) -> Wood? {
  require 0 <= piece < bench.layout.size
  claim if result is some(wood) {
    any other, lying in bench.gate.pieces {
      lying.wood == wood and is_in_outline(bench, piece, other)
    }
  }

  claim every other, lying in bench.gate.pieces {
    if is_in_outline(bench, piece, other) {
      result is some(wood) and wood.label <= lying.wood.label
    }
  }

  pieces = bench.gate.pieces
  var woods = List<Wood>()
  for other, place in bench.layout {
    invariant every done in 0..other {
      if is_in_outline(bench, piece, done) { woods.has(pieces[done].wood) }
    }

    at = place else continue
    if other != piece and overlap(pieces[other].shape, at, pieces[piece].shape, home) {
      woods.push(pieces[other].wood)
    }
  }

  woods.min_by(wood => wood.label)
}

spec fn is_in_outline(bench: Bench, piece: Int, other: Int) -> Bool {
  0 <= piece < bench.layout.size
    and 0 <= other < bench.layout.size
    and other != piece
    and bench.layout[other] is some(at)
    and share_a_cell(bench.gate.pieces[other].shape, bench.gate.pieces[piece].shape, at.x, at.y)
}

// For a bench that was built up from the heap. Returns none if no hands could do it without
// taking a hooked piece out.
//
// Slides can be undone, so this takes apart both the bench and its goal, until the two meet. The
// route is the way there from the bench, and then the goal's way there, backward.
pub fn route_home(bench: Bench, piece: Int) -> List<Leg>? {
  var wanted = copy bench.layout
  wanted[piece] = home
  goal = try Bench.of(bench.gate, wanted)
  empty = Bench.heaped(bench.gate).layout
  var here = Spread(bench.layout), there = Spread(goal.layout)
  loop {
    // A goal that can't be taken apart can't be put together either.
    if there.is_over() and not there.found.has(empty) { return none }

    // A saved try may have a piece that's hooked in, and then the two may never meet.
    if there.is_over() and here.is_over() { return none }
    is_here_due = there.is_over() or (not here.is_over() and here.next < there.next)
    layout = if is_here_due { here.advance(bench.gate) } else { there.advance(bench.gate) }
    if here.found.has(layout) and there.found.has(layout) {
      return here.legs_out(layout) + there.legs_back(layout)
    }
  }
}

// Each layout that pushes have led to, with the leg that leads back from it. They're in the order
// found, so those from `next` on are the queue.
type Spread { found: Map<Layout, Leg?>, next: Int = 0 }

fn Spread.new(start: Layout) -> Spread {
  var found = Map<Layout, Leg?>()
  found[start] = none
  Spread { found }
}

fn Spread.is_over(self) -> Bool { @next == @found.size }

// Makes every push from the next layout, and returns that layout.
fn Spread.advance(edit self, gate: Gate) -> Layout {
  require not @is_over()

  layout = copy @found.key_at(@next)
  @next += 1
  for piece in 0..layout.size {
    for way in Direction.all {
      after = pushed(gate, layout, Push { piece, way }) else continue

      // Pieces come in one at a time, so a push that frees two may have no way back.
      if count_out(after) > count_out(layout) + 1 or @found.has(after) { continue }

      // A piece can neither leave by a hook, nor come back by one.
      if not leaves_hooked(gate, layout, way, after) {
        @found[after] = Leg { piece, way: way.opposite(), layout }
      }
    }
  }

  layout
}

// From a layout that's been found, to the start.
fn Spread.legs_back(self, from: Layout) -> List<Leg> {
  var legs = List<Leg>(), now = copy from
  while @found[now] is some(leg) {
    legs.push(leg)
    now = leg.layout
  }

  legs
}

// From the start, to a layout that's been found.
fn Spread.legs_out(self, to: Layout) -> List<Leg> {
  var legs = List<Leg>(), now = copy to
  for back in @legs_back(to) {
    legs.push(Leg { ..back, way: back.way.opposite(), layout: now })
    now = back.layout
  }

  legs.reversed()
}
