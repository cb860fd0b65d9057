// A gate in someone's hands. Whatever they do to it, nothing ever passes through anything.
import ./freeing { can_slide_free }
import ./gate { Gate, Piece }
import ./grid { Cell, Direction, max_side, ways_toward }
import ./physics {
  Layout, Offset, are_held, is_carved, is_held, is_in_frame_wood, is_occupied, is_possible, is_step,
  share_a_cell, slides_free,
}
import ./sliding { Push, assembled, hits_frame, home, is_clear, is_push, overlap, pushed, shifted }

part bench_terms
part bench_proof

pub type Bench {
  pub readonly gate: Gate,
  pub readonly layout: Layout,
  // Where to draw each piece. One that's out is where it left the frame, or is about to enter it.
  pub readonly places: List<Offset>,
}
  // This is all that `Bench.of` asks, so any bench that's been left can be taken up again.
  claim is_possible(@gate, @layout) and are_held(@gate, @layout)
  claim @places.size == @layout.size
  claim every piece, place in @layout { place is none or place == @places[piece] }

pub fn Bench.assembled(gate: Gate) -> Bench {
  claim result.gate == gate and every place in result.layout { place == home }

  Bench { gate, layout: assembled(gate), places: List.filled(gate.pieces.size, home) }
}

pub fn Bench.heaped(gate: Gate) -> Bench {
  claim result.gate == gate and every place in result.layout { place is none }

  Bench {
    gate,
    layout: List.filled(gate.pieces.size, none),
    places: List.filled(gate.pieces.size, home),
  }
}

// The pieces as they were left, by a layout that may be anything at all. Returns none if any lies
// in the frame's wood or in another piece, or is said to be in but is nowhere near.
pub fn Bench.of(gate: Gate, layout: [Offset?]) -> Bench? {
  claim (result is not none) == (is_possible(gate, layout) and are_held(gate, layout))
  claim if result is some(bench) { bench.gate == gate and bench.layout == layout }
  claim never panics

  if layout.size != gate.pieces.size { return none }
  for piece, place in layout {
    invariant every done in 0..piece { is_placed(gate, layout, done) }

    at = place else continue
    shape = gate.pieces[piece].shape

    // This comes first, since a sum with a wild number could overflow.
    if not (-max_side <= at.x <= max_side and -max_side <= at.y <= max_side) { return none }
    if is_clear(gate.frame, shape, at) or hits_frame(gate.frame, shape, at) { return none }
    for other in 0..piece {
      if layout[other] is some(there) and overlap(shape, at, gate.pieces[other].shape, there) {
        return none
      }
    }
  }

  Bench { gate, layout, places: layout.map(place => place else home) }
}

// Returns none if nothing can move.
pub fn Bench.after(self, push: Push) -> Bench? {
  claim if result is some(next) { next.gate == @gate and is_step(@gate, @layout, next.layout) }
  claim if result is some(next) { is_pushed(self, push, next) }
  claim result?.layout == pushed(@gate, @layout, push)

  layout = try pushed(@gate, @layout, push)
  Bench { gate: @gate, layout, places: moved_along(@places, @layout, layout, push.way) }
}

fn moved_along(
  places: [Offset],
  before: [Offset?],
  after: [Offset?],
  way: Direction,
) -> List<Offset> {
  List.filled_by(after.size, piece => {
    if after[piece] == before[piece] { places[piece] } else { shifted(places[piece], way) }
  })
}

// Each step of pulling a piece toward a place, for as long as one takes it nearer.
pub fn Bench.pull(self, piece: Int, target: Offset) -> List<Bench> {
  require 0 <= piece < @layout.size
  claim is_path(self, result)
  claim every i in 0..result.size {
    before = if i == 0 { self } else { result[i - 1] }
    any way: Direction {
      is_toward(before.places[piece], way, target)
        and is_pushed(before, Push { piece, way }, result[i])
    }
  }

  claim every way: Direction, further: Layout {
    end = result.last() else self
    not (is_toward(end.places[piece], way, target)
      and is_push(@gate, end.layout, Push { piece, way }, further))
  }

  var steps = List<Bench>(), now = copy self
  while now.layout[piece] is some(at) {
    invariant every step in steps { step.gate == @gate }
    invariant now == (steps.last() else self) and now.gate == @gate

    ways = ways_toward(target.x - at.x, target.y - at.y)
    now = ways.filter_map(way => now.after(Push { piece, way })).first() else break
    steps.push(now)
  }

  steps
}

// Sets a piece from the heap down outside the frame, where it could have slid to, and pushes it one
// cell in. That's the only way in, so nothing can be dropped into place from above.
fn Bench.enter(self, push: Push, start: Offset) -> Bench? {
  require 0 <= push.piece < @layout.size and @layout[push.piece] is none
  claim if result is some(next) {
    not is_held(@gate.frame, @gate.pieces[push.piece].shape, start.x, start.y)
      and is_free_at(self, push.piece, start)
      and any ready: Layout {
        is_possible(@gate, ready)
          and is_step(@gate, ready, next.layout)
          and every piece in 0..ready.size {
            ready[piece] == if piece == push.piece { some(start) } else { @layout[piece] }
          }
      }
  }

  claim if result is some(next) {
    next.layout[push.piece] is not none and every lined_up: Bench {
      if lined_up.gate == @gate
          and lined_up.layout == @layout
          and lined_up.places == @places.with_item_at(push.piece, start) {
        is_pushed(lined_up, push, next)
      }
    }
  }

  claim every after: Layout {
    if can_enter(self, push, start, after) {
      result is some(next) and is_least_entry(self, push, start, after, next)
    }
  }

  waiting = try @set_down(push.piece, start)
  layout = try pushed(@gate, waiting, push)
  if layout[push.piece] is none { return none }
  var places = copy @places
  places[push.piece] = start
  Bench { gate: @gate, layout, places: moved_along(places, waiting, layout, push.way) }
}

fn Bench.set_down(self, piece: Int, start: Offset) -> Layout? {
  require 0 <= piece < @layout.size

  shape = @gate.pieces[piece].shape
  if not can_slide_free(@gate, @layout, shape, start) { return none }
  prove every other, place in @layout {
    if place is some(at) {
      not share_a_cell(@gate.pieces[other].shape, shape, at.x - start.x, at.y - start.y)
    }
  }

  var layout = copy @layout
  layout[piece] = start
  layout
}

// A straight slide in from the heap. The first step has the piece lined up, and still out.
pub data Entrance { way: Direction, steps: List<Bench>, end: Offset }

// A piece that's held this many cells short of an opening still goes in.
const reach = 2

// The way in that brings a piece nearest to where it's being held, if it's in line with any.
pub fn Bench.entrance(self, piece: Int, held: Offset) -> Entrance? {
  claim if result is some(found) { is_way_in(self, piece, found) }

  // A piece that's held well away from the gate stays out.
  claim if result is some(found) { is_near(self, Push { piece, way: found.way }, held) }

  // A piece that's in line with a way in is never refused, however far across the gate it's held.
  claim every way: Direction, start: Offset, cells: Int, after: Layout {
    if can_enter(self, Push { piece, way }, start, after)
        and is_in_reach(self, Push { piece, way }, start, cells, held) {
      result is not none
    }
  }

  // One that's held at its first step in takes just that step.
  claim every way: Direction, start: Offset, after: Layout {
    if can_enter(self, Push { piece, way }, start, after) and is_ahead(held, start, way, 1) {
      result is some(found)
        and found.steps.size == 2
        and is_least_entry(self, Push { piece, way }, start, after, found.steps[1])
    }
  }

  Direction.all
    .filter_map(way => @entrance_going(Push { piece, way }, held))
    .min_by(
      found => ((found.end.x - held.x).abs() + (found.end.y - held.y).abs(), found.steps.size)
    )
}

fn Bench.entrance_going(self, push: Push, held: Offset) -> Entrance? {
  claim if result is some(found) {
    is_way_in(self, push.piece, found) and found.way == push.way and is_near(self, push, held)
  }

  claim every start: Offset, cells: Int, after: Layout {
    if can_enter(self, push, start, after) and is_in_reach(self, push, start, cells, held) {
      result is some(found)
        and is_least_entry(self, push, start, after, found.steps[1])
        and (cells != 1 or (found.steps.size == 2 and found.end == held))
    }
  }

  // An opening only faces one way, so two directions can't tie for the same first step.
  claim if result is some(found) and found.steps.size == 2 and found.end == held {
    every way: Direction {
      way == push.way or is_held_back(self, Push { ..push, way }, held, 1)
    }
  }

  if @layout[push.piece] is not none { return none }
  back = try @cells_back_to_edge(push, held)
  start = shifted(held, push.way, cells: -back)
  var lined_up = copy self, now = try @enter(push, start)
  lined_up.places[push.piece] = start
  var steps: List<Bench> = [lined_up, now]

  // Once it's in, it stops at the first piece that it meets, so a careless drop disturbs nothing.
  for _ in 1..back {
    invariant steps.size >= 2 and steps[steps.size - 1] == now and is_path(self, steps)
    invariant now.layout[push.piece] is not none and every step in steps { step.gate == @gate }
    invariant every i in 2..steps.size {
      every other in 0..@layout.size {
        other == push.piece or steps[i].layout[other] == steps[1].layout[other]
      }
    }

    next = now.after(push) else break
    if next.layout[push.piece] is none or next.count_moved_since(now) > 1 { break }
    steps.push(next)
    now = next
  }

  Entrance { way: push.way, steps, end: now.places[push.piece] }
}

// How far a piece has to back up to be just outside the frame, which is negative if it's short of
// it.
fn Bench.cells_back_to_edge(self, push: Push, held: Offset) -> Int? {
  require 0 <= push.piece < @layout.size
  claim result is none or is_near(self, push, held)
  claim every back: Int {
    if is_edge(self, push, held, back)
        and (-reach <= back <= 0 or is_held_back(self, push, held, 0)) {
      result == back
    }
  }

  shape = @gate.pieces[push.piece].shape
  var was_clear = true
  for back in -reach - 1..=2 * max_side + 2 {
    is_now_clear = is_clear(@gate.frame, shape, shifted(held, push.way, cells: -back))
    if is_now_clear and not was_clear { return back }

    // It's being held out of reach on the far side.
    if is_now_clear and back > reach { return none }
    was_clear = is_now_clear
  }

  none
}

fn Bench.count_moved_since(self, before: Bench) -> Int {
  List
    .filled_by(@layout.size, piece => @layout[piece] != before.layout[piece])
    .count(moved => moved)
}

// Whether a piece has gone out since `before`, and was still hooked where it came clear.
pub fn Bench.has_left_hooked_since(self, before: Bench) -> Bool {
  claim result == is_left_hooked(before, self)

  for piece, place in @layout {
    if place is none
        and before.layout.get(piece) is some(some(_))
        and not can_slide_free(@gate, @layout, @gate.pieces[piece].shape, @places[piece]) {
      return true
    }
  }

  false
}

// The gate is whole when every piece is in, and lies only where the maker put wood. Any way of
// doing that counts, since a friend can't tell two pieces of the same shape apart.
pub fn Bench.is_whole(self) -> Bool {
  claim result == every piece in 0..@layout.size {
    lies_on_wood(self, piece) and every cell in @gate.pieces[piece].shape.cells {
      is_occupied(@gate, @layout, cell.x, cell.y)
    }
  }

  for piece, place in @layout {
    invariant every done in 0..piece { lies_on_wood(self, done) }

    at = place else return false
    covered =
      @gate.pieces[piece].shape.cells.map(cell => Cell { x: cell.x + at.x, y: cell.y + at.y })
    if covered.any(cell => @gate.wood_at(cell) is none) { return false }
  }

  proof nothing_is_bare(self)
  true
}
