// What the words in bench.stet's claims mean. None of this is ever run.
part of bench

// Whether one push takes `before` to `after`. If it's on a piece from the heap, that was lined up
// where it could slide to from far away, so nothing is dropped into place from above.
pub spec fn is_pushed(before: Bench, push: Push, after: Bench) -> Bool {
  after.gate == before.gate
    and is_ready(before, push.piece)
    and is_push(before.gate, with_piece_down(before, push.piece), push, after.layout)
    and every piece, at in before.places {
      if after.layout[piece] == with_piece_down(before, push.piece)[piece] {
        after.places[piece] == at
      } else {
        is_ahead(after.places[piece], at, push.way, 1)
      }
    }
}

spec fn is_ready(bench: Bench, piece: Int) -> Bool {
  0 <= piece < bench.layout.size
    and is_possible(bench.gate, with_piece_down(bench, piece))
    and (bench.layout[piece] is not none or is_free_at(bench, piece, bench.places[piece]))
}

// Whether a piece that's out could slide between this place and far away, past those that are in.
pub spec fn is_free_at(bench: Bench, piece: Int, at: Offset) -> Bool {
  0 <= piece < bench.layout.size
    and slides_free(bench.gate, bench.layout, bench.gate.pieces[piece].shape, at.x, at.y)
}

spec fn with_piece_down(bench: Bench, piece: Int) -> [Offset?] {
  require 0 <= piece < bench.layout.size

  bench.layout.with_item_at(piece, some(bench.places[piece]))
}

pub spec fn is_ahead(to: Offset, from: Offset, way: Direction, cells: Int) -> Bool {
  to.x == from.x + way.dx * cells and to.y == from.y + way.dy * cells
}

// Whether one bench can be drawn straight after another. Either there's been one push, or nothing
// in the gate has moved, as when a piece from the heap is lined up.
pub spec fn follows(before: Bench, after: Bench) -> Bool {
  (after.gate == before.gate and after.layout == before.layout)
    or any push: Push { is_pushed(before, push, after) }
}

pub spec fn is_path(start: Bench, steps: [Bench]) -> Bool {
  every i in 0..steps.size {
    follows(if i == 0 { start } else { steps[i - 1] }, steps[i])
  }
}

// Whether a piece has gone out that couldn't slide free from where it came clear.
spec fn is_left_hooked(before: Bench, after: Bench) -> Bool {
  any piece, place in after.layout {
    place is none
      and before.layout.get(piece) is some(some(_))
      and not is_free_at(after, piece, after.places[piece])
  }
}

pub spec fn never_leaves_hooked(start: Bench, steps: [Bench]) -> Bool {
  every i in 0..steps.size {
    not is_left_hooked(if i == 0 { start } else { steps[i - 1] }, steps[i])
  }
}

spec fn is_toward(from: Offset, way: Direction, target: Offset) -> Bool {
  way.dx * (target.x - from.x) + way.dy * (target.y - from.y) > 0
}

// Whether a piece from the heap can slide to `start`, clear of the frame, and be pushed one cell
// into it, to give the layout `after`.
pub spec fn can_enter(bench: Bench, push: Push, start: Offset, after: [Offset?]) -> Bool {
  0 <= push.piece < bench.layout.size
    and bench.layout[push.piece] is none
    and not is_held(bench.gate.frame, bench.gate.pieces[push.piece].shape, start.x, start.y)
    and is_free_at(bench, push.piece, start)
    and is_possible(bench.gate, bench.layout.with_item_at(push.piece, some(start)))
    and is_push(bench.gate, bench.layout.with_item_at(push.piece, some(start)), push, after)
    and after[push.piece] is not none
}

// Whether `entered` is the piece's first step in, and shoves nothing that `after` leaves alone.
pub spec fn is_least_entry(
  bench: Bench,
  push: Push,
  start: Offset,
  after: [Offset?],
  entered: Bench,
) -> Bool {
  can_enter(bench, push, start, entered.layout)
    and after.size == bench.layout.size
    and entered.layout[push.piece] == after[push.piece]
    and every i in 0..after.size {
      entered.layout[i] == bench.layout[i] or entered.layout[i] == after[i]
    }
}

// The piece is lined up, slides in a cell at a time, and stops at `end`. Only its first step may
// shove another.
pub spec fn is_way_in(bench: Bench, piece: Int, found: Entrance) -> Bool {
  found.steps.size >= 2
    and is_path(bench, found.steps)
    and (every step in found.steps { step.gate == bench.gate })
    and 0 <= piece < bench.layout.size
    and bench.layout[piece] is none
    and found.steps[found.steps.size - 1].layout[piece] == found.end
    and every i in 2..found.steps.size {
      every other in 0..bench.layout.size {
        other == piece or found.steps[i].layout[other] == found.steps[1].layout[other]
      }
    }
}

// Whether `held` is this many cells on from `start`, and is either over the gate or just short of
// it.
pub spec fn is_in_reach(bench: Bench, push: Push, start: Offset, cells: Int, held: Offset) -> Bool {
  0 <= push.piece < bench.layout.size
    and is_ahead(held, start, push.way, cells)
    and (-reach <= cells <= 0
      or is_held(bench.gate.frame, bench.gate.pieces[push.piece].shape, held.x, held.y))
}

// Whether the piece would be in the frame, if it backed up this many cells.
spec fn is_held_back(bench: Bench, push: Push, held: Offset, back: Int) -> Bool {
  0 <= push.piece < bench.layout.size
    and is_held(
      bench.gate.frame,
      bench.gate.pieces[push.piece].shape,
      held.x - push.way.dx * back,
      held.y - push.way.dy * back,
    )
}

// Whether the piece is held over the gate, or within reach of it on either side.
spec fn is_near(bench: Bench, push: Push, held: Offset) -> Bool {
  any back in -reach - 1..=reach + 1 { is_held_back(bench, push, held, back) }
}

spec fn is_edge(bench: Bench, push: Push, held: Offset, back: Int) -> Bool {
  is_held_back(bench, push, held, back - 1) and not is_held_back(bench, push, held, back)
}

spec fn lies_on_wood(bench: Bench, piece: Int) -> Bool {
  0 <= piece < bench.layout.size
    and bench.layout[piece] is some(at)
    and every cell in bench.gate.pieces[piece].shape.cells {
      is_carved(bench.gate, cell.x + at.x, cell.y + at.y)
    }
}

// Whether a piece that's in is held by the frame, and lies in neither its wood nor an earlier
// piece.
spec fn is_placed(gate: Gate, layout: [Offset?], piece: Int) -> Bool {
  0 <= piece < layout.size == gate.pieces.size
    and if layout[piece] is some(at) {
      shape = gate.pieces[piece].shape
      is_held(gate.frame, shape, at.x, at.y)
        and not is_in_frame_wood(gate.frame, shape, at.x, at.y)
        and every other in 0..piece {
          if layout[other] is some(there) {
            not share_a_cell(shape, gate.pieces[other].shape, at.x - there.x, at.y - there.y)
          }
        }
    }
}
