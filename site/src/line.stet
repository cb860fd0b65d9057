// The cells that a pointer passes over, on a straight line between two places where it was seen.
import ./grid { Cell, touches }

part line_proof

// How many spots there are across a cell. They're much finer than a screen's pixels.
pub const grain = 1000

pub data Spot { x: Int, y: Int }

pub fn Spot.cell(self) -> Cell { Cell { x: @x.floor_div(grain), y: @y.floor_div(grain) } }

pub fn Spot.middle_of(cell: Cell) -> Spot {
  Spot { x: cell.x * grain + grain / 2, y: cell.y * grain + grain / 2 }
}

// From the first cell to the last. A line that goes exactly through a corner takes one of the two
// cells beside it, so that a piece can be grown that way.
pub fn cells_along(from: Spot, to: Spot) -> List<Cell> {
  claim every cell in result { passes_over(from, to, cell) }

  // No cell is skipped.
  claim result.first() == from.cell() and result.last() == to.cell()
  claim every i in 1..result.size { touches(result[i - 1], result[i]) }

  (dx, dy, end) = (to.x - from.x, to.y - from.y, to.cell())
  var cell = from.cell(), cells: List<Cell> = [cell]
  proof sides_by_end(from, to, from, cell)
  while cell != end {
    invariant cells.last() == cell and passes_over(from, to, cell)

    // It goes on by whichever of the cell's far edges it gets to first.
    to_side = if dx > 0 { (cell.x + 1) * grain - from.x } else { from.x - cell.x * grain }
    to_level = if dy > 0 { (cell.y + 1) * grain - from.y } else { from.y - cell.y * grain }
    proof sides_by_end(from, to, to, cell)
    proof sides_by_edges(from, to, cell, to_side, to_level)
    if cell.y == end.y or (cell.x != end.x and to_side * dy.abs() <= to_level * dx.abs()) {
      cell = cell.next(if dx > 0 { :right } else { :left })
    } else {
      cell = cell.next(if dy > 0 { :down } else { :up })
    }

    cells.push(cell)
  }

  cells
}

// Whether the line meets the cell, if only at a corner.
pub spec fn passes_over(from: Spot, to: Spot, cell: Cell) -> Bool {
  is_between(from.cell().x, cell.x, to.cell().x)
    and is_between(from.cell().y, cell.y, to.cell().y)
    and (any right in 0..=1, down in 0..=1 {
      side_of(from, to, cell.x + right, cell.y + down) >= 0
    })
    and any right in 0..=1, down in 0..=1 { side_of(from, to, cell.x + right, cell.y + down) <= 0 }
}

spec fn is_between(one_end: Int, at: Int, other_end: Int) -> Bool {
  one_end <= at <= other_end or other_end <= at <= one_end
}

// Its sign says which side of the line this corner of the grid is on.
spec fn side_of(from: Spot, to: Spot, x: Int, y: Int) -> Int {
  (x * grain - from.x) * (to.y - from.y) - (y * grain - from.y) * (to.x - from.x)
}
