// What it means for pieces to slide. These definitions are what the claims elsewhere are about, and
// none of them is ever run.
import json { Json }
import ./gate { Frame, Gate }
import ./grid { Direction }
import ./shape { Shape }

// How far a piece is from where it was carved.
pub data Offset { x: Int, y: Int }
Offset is Json

// The place of each of a gate's pieces, in the intended order. It's none for a piece that's out.
pub type Layout = List<Offset?>

pub spec fn is_in_frame_wood(frame: Frame, shape: Shape, x: Int, y: Int) -> Bool {
  any cell in shape.cells {
    -1 <= cell.x + x <= frame.width
      and -1 <= cell.y + y <= frame.height
      and not (0 <= cell.x + x < frame.width and 0 <= cell.y + y < frame.height)
      and every opening in frame.openings { opening.x != cell.x + x or opening.y != cell.y + y }
  }
}

// Whether any of the shape is within the frame's outer edge.
pub spec fn is_held(frame: Frame, shape: Shape, x: Int, y: Int) -> Bool {
  any cell in shape.cells {
    -1 <= cell.x + x <= frame.width and -1 <= cell.y + y <= frame.height
  }
}

// Whether two shapes share a cell, when the first is x and y further from home than the second.
pub spec fn share_a_cell(a: Shape, b: Shape, x: Int, y: Int) -> Bool {
  any mine in a.cells {
    any theirs in b.cells { mine.x + x == theirs.x and mine.y + y == theirs.y }
  }
}

// No piece shares a cell with the frame or with another piece.
pub spec fn is_possible(gate: Gate, layout: [Offset?]) -> Bool {
  layout.size == gate.pieces.size and every i in 0..layout.size {
    if layout[i] is some(at) {
      not is_in_frame_wood(gate.frame, gate.pieces[i].shape, at.x, at.y)
        and every j in 0..layout.size {
          if j != i and layout[j] is some(other) {
            not share_a_cell(
              gate.pieces[i].shape,
              gate.pieces[j].shape,
              at.x - other.x,
              at.y - other.y,
            )
          }
        }
    }
  }
}

// Each piece that's in has some of itself within the frame's outer edge.
pub spec fn are_held(gate: Gate, layout: [Offset?]) -> Bool {
  layout.size == gate.pieces.size and every i in 0..layout.size {
    if layout[i] is some(at) { is_held(gate.frame, gate.pieces[i].shape, at.x, at.y) }
  }
}

// Whether the maker put wood at this cell.
pub spec fn is_carved(gate: Gate, x: Int, y: Int) -> Bool {
  any piece in gate.pieces {
    any cell in piece.shape.cells { cell.x == x and cell.y == y }
  }
}

// Whether any piece lies on this cell now.
pub spec fn is_occupied(gate: Gate, layout: [Offset?], x: Int, y: Int) -> Bool {
  layout.size == gate.pieces.size and any i in 0..layout.size {
    layout[i] is some(at)
      and any cell in gate.pieces[i].shape.cells { cell.x + at.x == x and cell.y + at.y == y }
  }
}

// Whether piece i would run into piece j if it moved one cell.
pub spec fn would_meet(gate: Gate, layout: [Offset?], i: Int, j: Int, way: Direction) -> Bool {
  0 <= i < layout.size == gate.pieces.size
    and 0 <= j < layout.size
    and layout[i] is some(at)
    and layout[j] is some(other)
    and share_a_cell(
      gate.pieces[i].shape,
      gate.pieces[j].shape,
      at.x + way.dx - other.x,
      at.y + way.dy - other.y,
    )
}

// A piece moves one cell, and is out if that takes it clear of the frame.
pub spec fn is_moved(
  frame: Frame,
  shape: Shape,
  from: Offset?,
  way: Direction,
  to: Offset?,
) -> Bool {
  from is some(at)
    and not is_in_frame_wood(frame, shape, at.x + way.dx, at.y + way.dy)
    and if is_held(frame, shape, at.x + way.dx, at.y + way.dy) {
      to is some(next) and next.x == at.x + way.dx and next.y == at.y + way.dy
    } else {
      to is none
    }
}

// Whether some pieces, however many, slide one cell the same way while the rest stay still, and
// none of them runs into the frame or a piece that stays.
pub spec fn is_slide(gate: Gate, before: [Offset?], way: Direction, after: [Offset?]) -> Bool {
  after.size == before.size == gate.pieces.size and every i in 0..before.size {
    if after[i] != before[i] {
      is_moved(gate.frame, gate.pieces[i].shape, before[i], way, after[i])
        and every j in 0..before.size {
          after[j] != before[j] or not would_meet(gate, before, i, j, way)
        }
    }
  }
}

pub spec fn is_step(gate: Gate, before: [Offset?], after: [Offset?]) -> Bool {
  any way: Direction { is_slide(gate, before, way, after) }
}

// Whether these layouts start at the assembled gate, and each is one step from the last.
pub spec fn is_run(gate: Gate, layouts: [Layout]) -> Bool {
  layouts.size > 0
    and layouts[0].size == gate.pieces.size
    and (every place in layouts[0] { place == Offset { x: 0, y: 0 } })
    and every i in 1..layouts.size { is_step(gate, layouts[i - 1], layouts[i]) }
}

// Whether a piece leaves while one that should go before it was still in. Leaving together counts.
pub spec fn jumps_queue(before: [Offset?], after: [Offset?]) -> Bool {
  before.size == after.size and any late in 0..before.size {
    before[late] is not none
      and after[late] is none
      and any early in 0..late { before[early] is not none }
  }
}

// However the pieces are slid, alone or in groups, none ever leaves out of turn.
pub spec fn keeps_order(gate: Gate) -> Bool {
  every run: List<Layout> {
    if is_run(gate, run) {
      every i in 1..run.size { not jumps_queue(run[i - 1], run[i]) }
    }
  }
}

// Whether these layouts start at the assembled gate, and each is one step from an earlier one.
pub spec fn are_reached(gate: Gate, layouts: [Layout]) -> Bool {
  layouts.size > 0 and is_run(gate, [layouts[0]]) and every later in 1..layouts.size {
    any earlier in 0..later { is_step(gate, layouts[earlier], layouts[later]) }
  }
}

// Slides can reach more than this many different layouts.
pub spec fn is_looser_than(gate: Gate, limit: Int) -> Bool {
  any layouts: List<Layout> {
    layouts.size > limit and layouts.all_distinct(layout => layout) and are_reached(gate, layouts)
  }
}

// Some run of slides takes every piece out.
pub spec fn comes_apart(gate: Gate) -> Bool {
  any run: List<Layout> {
    is_run(gate, run) and every place in run[run.size - 1] { place is none }
  }
}

// Whether the shape is outside the frame's outer edge, and shares no cell with a piece that's in.
pub spec fn is_in_the_open(gate: Gate, layout: [Offset?], shape: Shape, x: Int, y: Int) -> Bool {
  layout.size == gate.pieces.size
    and not is_held(gate.frame, shape, x, y)
    and every j in 0..layout.size {
      if layout[j] is some(other) {
        not share_a_cell(shape, gate.pieces[j].shape, x - other.x, y - other.y)
      }
    }
}

// Whether these places are all in the open, and each is one cell from an earlier one.
pub spec fn is_trail(gate: Gate, layout: [Offset?], shape: Shape, places: [Offset]) -> Bool {
  places.size > 0
    and (every at in places { is_in_the_open(gate, layout, shape, at.x, at.y) })
    and every later in 1..places.size {
      any earlier in 0..later {
        (places[later].x - places[earlier].x).abs() + (places[later].y - places[earlier].y).abs()
          == 1
      }
    }
}

// A number of cells, which has no limit as an Int has.
pub spec data Distance { cells: Int }

// Whether the shape could go straight on from here, for as far as anyone liked.
pub spec fn is_away(
  gate: Gate,
  layout: [Offset?],
  shape: Shape,
  at: Offset,
  way: Direction,
) -> Bool {
  every gone: Distance {
    gone.cells < 0
      or is_in_the_open(gate, layout, shape, at.x + way.dx * gone.cells, at.y + way.dy * gone.cells)
  }
}

// Whether a piece that has come clear at x and y could be slid right away by itself.
pub spec fn slides_free(gate: Gate, layout: [Offset?], shape: Shape, x: Int, y: Int) -> Bool {
  any places: List<Offset>, way: Direction {
    is_trail(gate, layout, shape, places)
      and places[0].x == x
      and places[0].y == y
      and any at in places { is_away(gate, layout, shape, at, way) }
  }
}

// Whether any piece that comes clear in this slide then slides free, past the others as they stand.
pub spec fn leaves_none_hooked(
  gate: Gate,
  before: [Offset?],
  way: Direction,
  after: [Offset?],
) -> Bool {
  before.size == after.size == gate.pieces.size and every i in 0..before.size {
    if before[i] is some(at) and after[i] is none {
      slides_free(gate, after, gate.pieces[i].shape, at.x + way.dx, at.y + way.dy)
    }
  }
}

// Some run of slides takes the pieces out one at a time, and leaves none of them hooked.
pub spec fn slides_apart(gate: Gate) -> Bool {
  any run: List<Layout> {
    is_run(gate, run)
      and (every place in run[run.size - 1] { place is none })
      and every i in 1..run.size {
        not jumps_queue(run[i - 1], run[i]) and any way: Direction {
          is_slide(gate, run[i - 1], way, run[i])
            and leaves_none_hooked(gate, run[i - 1], way, run[i])
        }
      }
  }
}

// However the pieces are slid, no more than this many of them come out.
pub spec fn frees_at_most(gate: Gate, most: Int) -> Bool {
  every run: List<Layout> {
    if is_run(gate, run) {
      every layout in run { layout.count(place => place is none) <= most }
    }
  }
}

// A check on the definitions above: a slide can't make a possible layout an impossible one.
pub proof fn slides_pass_through_nothing(
  gate: Gate,
  before: Layout,
  way: Direction,
  after: Layout,
) {
  require is_possible(gate, before) and is_slide(gate, before, way, after)
  claim is_possible(gate, after)
}

// Once a push has moved some of a group, the rest can follow.
pub proof fn rest_can_follow(
  gate: Gate,
  before: [Offset?],
  way: Direction,
  middle: Layout,
  after: Layout,
) {
  require is_slide(gate, before, way, after) and is_slide(gate, before, way, middle)
  require every i in 0..before.size { middle[i] == before[i] or middle[i] == after[i] }
  require is_possible(gate, before)
  claim is_slide(gate, middle, way, after)
}
