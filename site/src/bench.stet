// A gate in someone's hands. Whatever they do to it, nothing ever passes through anything.
import ./gate { Gate, Piece }
import ./grid { Cell, Direction, max_side, ways_toward }
import ./physics {
  Layout, Offset, is_carved, is_held, is_occupied, is_possible, is_step, share_a_cell,
}
import ./sliding { Push, assembled, hits_frame, home, is_clear, overlap, pushed, shifted }

part bench_proof

pub type Bench {
  pub readonly gate: Gate,
  pub readonly layout: Layout,
  // Where to draw each piece. One that's out is where it left the frame, or is about to enter it.
  pub readonly places: List<Offset>,
}
  claim is_possible(@gate, @layout)
  claim @places.size == @layout.size
  claim every piece, place in @layout { place is none or place == @places[piece] }

pub fn Bench.assembled(gate: Gate) -> Bench {
  claim result.gate == gate and every place in result.layout { place == home }

  Bench { gate, layout: assembled(gate), places: List.filled(gate.pieces.size, home) }
}

pub fn Bench.heaped(gate: Gate) -> Bench {
  claim result.gate == gate and every place in result.layout { place is none }

  Bench {
    gate,
    layout: List.filled(gate.pieces.size, none),
    places: List.filled(gate.pieces.size, home),
  }
}

// Returns none if nothing can move.
pub fn Bench.after(self, push: Push) -> Bench? {
  claim if result is some(next) { next.gate == @gate and is_step(@gate, @layout, next.layout) }
  claim result?.layout == pushed(@gate, @layout, push)

  layout = try pushed(@gate, @layout, push)
  places = List.filled_by(layout.size, piece => {
    if layout[piece] == @layout[piece] { @places[piece] } else { shifted(@places[piece], push.way) }
  })

  Bench { gate: @gate, layout, places }
}

// Each step of pulling a piece toward a place, for as long as one takes it nearer.
pub fn Bench.pull(self, piece: Int, target: Offset) -> List<Bench> {
  var steps = List<Bench>(), now = copy self
  while now.layout[piece] is some(at) {
    ways = ways_toward(target.x - at.x, target.y - at.y)
    now = ways.filter_map(way => now.after(Push { piece, way })).first() else break
    steps.push(now)
  }

  steps
}

// Sets a piece from the heap down outside the frame, and pushes it one cell in. That's the only way
// in, so nothing can be dropped into place from above.
fn Bench.enter(self, push: Push, start: Offset) -> Bench? {
  require 0 <= push.piece < @layout.size and @layout[push.piece] is none
  claim if result is some(next) {
    not is_held(@gate.frame, @gate.pieces[push.piece].shape, start.x, start.y)
      and any ready: Layout {
        is_possible(@gate, ready)
          and is_step(@gate, ready, next.layout)
          and every piece in 0..ready.size {
            ready[piece] == if piece == push.piece { some(start) } else { @layout[piece] }
          }
      }
  }

  waiting = try @set_down(push.piece, start)
  entered = try waiting.after(push)
  if entered.layout[push.piece] is none { none } else { entered }
}

fn Bench.set_down(self, piece: Int, start: Offset) -> Bench? {
  require 0 <= piece < @layout.size

  shape = @gate.pieces[piece].shape
  if not is_clear(@gate.frame, shape, start) { return none }
  for other, place in @layout {
    if place is some(at) and overlap(shape, start, @gate.pieces[other].shape, at) { return none }
  }

  prove every other, place in @layout {
    if place is some(at) {
      not share_a_cell(@gate.pieces[other].shape, shape, at.x - start.x, at.y - start.y)
    }
  }

  var bench = copy self
  bench.places[piece] = start
  bench.layout[piece] = start
  bench
}

// A straight slide in from the heap. The first step has the piece lined up, and still out.
pub data Entrance { way: Direction, steps: List<Bench>, end: Offset }

// A piece that's held this many cells short of an opening still goes in.
const reach = 2

// The way in that brings a piece nearest to where it's being held, if it's in line with any.
pub fn Bench.entrance(self, piece: Int, held: Offset) -> Entrance? {
  Direction.all
    .filter_map(way => @entrance_going(Push { piece, way }, held))
    .min_by(
      found => ((found.end.x - held.x).abs() + (found.end.y - held.y).abs(), found.steps.size)
    )
}

fn Bench.entrance_going(self, push: Push, held: Offset) -> Entrance? {
  if @layout[push.piece] is not none { return none }
  back = try @cells_back_to_edge(push, held)
  start = shifted(held, push.way, cells: -back)
  var lined_up = copy self, now = try @enter(push, start)
  lined_up.places[push.piece] = start
  var steps: List<Bench> = [lined_up, now]

  // Once it's in, it stops at the first piece that it meets, so a careless drop disturbs nothing.
  for _ in 1..back {
    next = now.after(push) else break
    if next.layout[push.piece] is none or next.count_moved_since(now) > 1 { break }
    steps.push(next)
    now = next
  }

  Entrance { way: push.way, steps, end: now.places[push.piece] }
}

// How far a piece has to back up to be just outside the frame, which is negative if it's short of
// it.
fn Bench.cells_back_to_edge(self, push: Push, held: Offset) -> Int? {
  shape = @gate.pieces[push.piece].shape
  var was_clear = true
  for back in -reach - 1..=2 * max_side + 2 {
    is_now_clear = is_clear(@gate.frame, shape, shifted(held, push.way, cells: -back))
    if is_now_clear and not was_clear { return back }
    was_clear = is_now_clear
  }

  none
}

fn Bench.count_moved_since(self, before: Bench) -> Int {
  List
    .filled_by(@layout.size, piece => @layout[piece] != before.layout[piece])
    .count(moved => moved)
}

// The gate is whole when every piece is in, and lies only where the maker put wood. Any way of
// doing that counts, since a friend can't tell two pieces of the same shape apart.
pub fn Bench.is_whole(self) -> Bool {
  claim result == every piece in 0..@layout.size {
    lies_on_wood(self, piece) and every cell in @gate.pieces[piece].shape.cells {
      is_occupied(@gate, @layout, cell.x, cell.y)
    }
  }

  for piece, place in @layout {
    invariant every done in 0..piece { lies_on_wood(self, done) }

    at = place else return false
    covered =
      @gate.pieces[piece].shape.cells.map(cell => Cell { x: cell.x + at.x, y: cell.y + at.y })
    if covered.any(cell => @gate.wood_at(cell) is none) { return false }
  }

  proof nothing_is_bare(self)
  true
}

spec fn lies_on_wood(bench: Bench, piece: Int) -> Bool {
  0 <= piece < bench.layout.size
    and bench.layout[piece] is some(at)
    and every cell in bench.gate.pieces[piece].shape.cells {
      is_carved(bench.gate, cell.x + at.x, cell.y + at.y)
    }
}
