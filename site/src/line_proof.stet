// Which side of a line the corners of a cell are on. The prover needs these, since they multiply.
part of line

// Seen from an end of the line, a corner that's off in the wrong quarter is plainly to one side.
proof fn sides_by_end(from: Spot, to: Spot, end: Spot, cell: Cell) {
  require end == from or end == to
  claim every right in 0..=1, down in 0..=1 {
    (x, y) = ((cell.x + right) * grain - end.x, (cell.y + down) * grain - end.y)
    (dx, dy, side) =
      (to.x - from.x, to.y - from.y, side_of(from, to, cell.x + right, cell.y + down))
    (side >= 0 or not (agree(x, dy) and agree(-y, dx)))
      and (side <= 0 or not (agree(-x, dy) and agree(y, dx)))
  }
}

spec fn agree(a: Int, b: Int) -> Bool { (a >= 0 and b >= 0) or (a <= 0 and b <= 0) }

// Asking which far edge comes first is asking which side the far corner is on.
proof fn sides_by_edges(from: Spot, to: Spot, cell: Cell, to_side: Int, to_level: Int) {
  spec dx = to.x - from.x
  spec dy = to.y - from.y

  require to_side == if dx > 0 { (cell.x + 1) * grain - from.x } else { from.x - cell.x * grain }
  require to_level == if dy > 0 { (cell.y + 1) * grain - from.y } else { from.y - cell.y * grain }

  spec far = side_of(
    from,
    to,
    if dx > 0 { cell.x + 1 } else { cell.x },
    if dy > 0 { cell.y + 1 } else { cell.y },
  )
  claim to_side * dy.abs() - to_level * dx.abs() == if (dx > 0) == (dy > 0) { far } else { -far }
}
