// Whether a piece that has come clear of the frame can be slid right away, or is still hooked.
import ./gate { Gate }
import ./grid { Direction, max_side }
import ./physics {
  Distance, Offset, is_away, is_in_the_open, is_trail, leaves_none_hooked, slides_free,
}
import ./shape { Shape }
import ./sliding { is_clear, overlap, shifted }

part freeing_proof

// Whether this slide takes a piece clear of the frame that can't then slide free.
pub fn leaves_hooked(gate: Gate, before: [Offset?], way: Direction, after: [Offset?]) -> Bool {
  require before.size == after.size == gate.pieces.size
  claim result == not leaves_none_hooked(gate, before, way, after)

  for piece, place in before {
    if place is some(at)
        and after[piece] is none
        and not can_slide_free(gate, after, gate.pieces[piece].shape, shifted(at, way)) {
      return true
    }
  }

  false
}

// Tries each place that the piece can get to, until one is past everything. The newest is tried
// first, so a piece that's in the open heads straight off.
pub fn can_slide_free(gate: Gate, layout: [Offset?], shape: Shape, start: Offset) -> Bool {
  require layout.size == gate.pieces.size
  claim result == slides_free(gate, layout, shape, start.x, start.y)

  if not has_room(gate, layout, shape, start) { return false }
  horizon = horizon_of(layout)
  var found: List<Offset> = [start], waiting: List<Offset> = [start]
  while waiting.pop() is some(at) {
    invariant is_trail(gate, layout, shape, found) and found[0] == start
    invariant every place in waiting { found.has(place) }
    invariant every place in found {
      waiting.has(place) or is_surveyed(gate, layout, shape, found, place, horizon)
    }

    if Direction.all.first_where(way => at.x * way.dx + at.y * way.dy > horizon) is some(way) {
      prove is_away(gate, layout, shape, at, way)
      return true
    }

    for tried, way in Direction.all {
      invariant is_trail(gate, layout, shape, found) and found[0] == start and found.has(at)
      invariant every place in waiting { found.has(place) }
      invariant every place in found {
        place == at or waiting.has(place) or is_surveyed(gate, layout, shape, found, place, horizon)
      }

      invariant every done: Direction {
        Int(done) >= tried or is_noted(gate, layout, shape, found, at.x + done.dx, at.y + done.dy)
      }

      next = shifted(at, way)
      if not found.has(next) and has_room(gate, layout, shape, next) {
        found.push(next)
        waiting.push(next)
      }
    }
  }

  proof is_penned(gate, layout, shape, found, start, horizon)
  false
}

fn has_room(gate: Gate, layout: [Offset?], shape: Shape, at: Offset) -> Bool {
  require layout.size == gate.pieces.size
  claim result == is_in_the_open(gate, layout, shape, at.x, at.y)

  for other, place in layout {
    if place is some(there) and overlap(shape, at, gate.pieces[other].shape, there) { return false }
  }

  is_clear(gate.frame, shape, at)
}

// A piece that's further than this from home is past the frame, and all that sticks out of it.
fn horizon_of(layout: [Offset?]) -> Int {
  claim result >= max_side and every place in layout {
    if place is some(at) { max(at.x.abs(), at.y.abs()) + max_side <= result }
  }

  var furthest = 0
  for place in layout {
    if place is some(at) { furthest = max(furthest, max(at.x.abs(), at.y.abs())) }
  }

  furthest + max_side
}
