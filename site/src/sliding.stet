// Pushing a piece, which is the only way that anything in a gate moves.
import ./gate { Frame, Gate }
import ./grid { Direction }
import ./physics {
  Layout, Offset, is_held, is_moved, is_in_frame_wood, is_possible, is_slide, is_step, share_a_cell,
  would_meet,
}
import ./shape { Shape }

// One cell's push on one piece, which is given by its turn in the intended order.
pub data Push { piece: Int, way: Direction }

pub const home = Offset { x: 0, y: 0 }

pub fn assembled(gate: Gate) -> Layout {
  claim result.size == gate.pieces.size and every place in result { place == home }
  claim is_possible(gate, result)

  List.filled(gate.pieces.size, some(home))
}

pub fn count_out(layout: [Offset?]) -> Int { layout.count(place => place is none) }

pub fn shifted(at: Offset, way: Direction, cells: Int = 1) -> Offset {
  Offset { x: at.x + way.dx * cells, y: at.y + way.dy * cells }
}

pub fn hits_frame(frame: Frame, shape: Shape, at: Offset) -> Bool {
  claim result == is_in_frame_wood(frame, shape, at.x, at.y)

  shape.cells.any(cell => frame.is_solid(cell.x + at.x, cell.y + at.y))
}

pub fn is_clear(frame: Frame, shape: Shape, at: Offset) -> Bool {
  claim result == not is_held(frame, shape, at.x, at.y)

  not shape.cells.any(cell => frame.encloses(cell.x + at.x, cell.y + at.y))
}

pub fn overlap(a: Shape, a_at: Offset, b: Shape, b_at: Offset) -> Bool {
  claim result == share_a_cell(a, b, a_at.x - b_at.x, a_at.y - b_at.y)

  (x, y) = (a_at.x - b_at.x, a_at.y - b_at.y)
  a.cells.any(cell => b.has(cell.x + x, cell.y + y))
}

// The layout after a push, or none if nothing can move.
pub fn pushed(gate: Gate, layout: [Offset?], push: Push) -> Layout? {
  claim if result is some(after) {
    is_push(gate, layout, push, after) and is_step(gate, layout, after)
  }

  claim if result is some(after) and is_possible(gate, layout) { is_possible(gate, after) }

  // Nothing is shoved without need, and a push is only refused if no help could make it go.
  claim every other: Layout {
    if is_push(gate, layout, push, other) {
      result is some(after)
        and every i in 0..layout.size { after[i] == layout[i] or after[i] == other[i] }
    }
  }

  if layout.size != gate.pieces.size or not (0 <= push.piece < layout.size) { return none }
  group = try moving_group(gate, layout, push)
  slid(gate, layout, group, push.way)
}

// Whether this is a slide that moves the pushed piece.
pub spec fn is_push(gate: Gate, before: [Offset?], push: Push, after: [Offset?]) -> Bool {
  is_slide(gate, before, push.way, after)
    and 0 <= push.piece < before.size
    and after[push.piece] != before[push.piece]
}

// Marks the pushed piece and all that it would shove along. Returns none if the frame stops any of
// them, or if the piece is out.
fn moving_group(gate: Gate, layout: [Offset?], push: Push) -> List<Bool>? {
  proved require layout.size == gate.pieces.size and 0 <= push.piece < layout.size
  claim if result is some(group) {
    can_slide(gate, layout, group, push.way) and group[push.piece]
  }

  claim if result is some(group) { is_needed(gate, layout, push, group) }
  claim if result is none {
    every other: Layout { not is_push(gate, layout, push, other) }
  }

  var group = List.filled(layout.size, false), unchecked: List<Int> = [push.piece]
  group[push.piece] = true
  while unchecked.pop() is some(mover) {
    invariant every i in unchecked { 0 <= i < group.size and group[i] }
    invariant every i in 0..group.size {
      if group[i] {
        unchecked.has(i) or has_room(gate, layout, group, i, push.way)
      }
    }

    shape = gate.pieces[mover].shape
    next = shifted(try layout[mover], push.way)
    if hits_frame(gate.frame, shape, next) { return none }
    for other, place in layout {
      invariant is_needed(gate, layout, push, group) and group[push.piece] and group[mover]
      invariant every i in unchecked { 0 <= i < group.size and group[i] }
      invariant every i in 0..group.size {
        if group[i] and i != mover {
          unchecked.has(i) or has_room(gate, layout, group, i, push.way)
        }
      }

      invariant every j in 0..other { group[j] or not would_meet(gate, layout, mover, j, push.way) }

      if not group[other]
          and place is some(at)
          and overlap(shape, next, gate.pieces[other].shape, at) {
        prove would_meet(gate, layout, mover, other, push.way)
        group[other] = true
        unchecked.push(other)
      }
    }
  }

  group
}

fn slid(gate: Gate, layout: [Offset?], group: [Bool], way: Direction) -> Layout {
  proved require can_slide(gate, layout, group, way)
  claim is_slide(gate, layout, way, result)
  claim every i in 0..layout.size { group[i] == (result[i] != layout[i]) }

  var after = Layout()
  for i, place in layout {
    if group[i] and place is some(at) {
      next = shifted(at, way)
      after.push(if is_clear(gate.frame, gate.pieces[i].shape, next) { none } else { next })
    } else {
      after.push(place)
    }
  }

  after
}

// Whether piece i would meet neither the frame nor any piece outside the group.
spec fn has_room(gate: Gate, layout: [Offset?], group: [Bool], i: Int, way: Direction) -> Bool {
  group.size == layout.size == gate.pieces.size
    and 0 <= i < group.size
    and layout[i] is some(at)
    and not is_in_frame_wood(gate.frame, gate.pieces[i].shape, at.x + way.dx, at.y + way.dy)
    and every j in 0..group.size { group[j] or not would_meet(gate, layout, i, j, way) }
}

spec fn can_slide(gate: Gate, layout: [Offset?], group: [Bool], way: Direction) -> Bool {
  group.size == layout.size == gate.pieces.size and every i in 0..group.size {
    if group[i] { has_room(gate, layout, group, i, way) }
  }
}

// Whether every slide that moves the pushed piece has to move the whole group.
spec fn is_needed(gate: Gate, layout: [Offset?], push: Push, group: [Bool]) -> Bool {
  group.size == layout.size and every other: Layout {
    if is_push(gate, layout, push, other) {
      every i in 0..group.size {
        if group[i] { other[i] != layout[i] }
      }
    }
  }
}
