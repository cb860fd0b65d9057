// The cells that a pointer passes over, on a straight line between two places where it was seen.
import ./grid { Cell }

// How many spots there are across a cell. They're much finer than a screen's pixels.
pub const grain = 1000

pub data Spot { x: Int, y: Int }

pub fn Spot.cell(self) -> Cell { Cell { x: @x.floor_div(grain), y: @y.floor_div(grain) } }

pub fn Spot.middle_of(cell: Cell) -> Spot {
  Spot { x: cell.x * grain + grain / 2, y: cell.y * grain + grain / 2 }
}

// Whether the line meets the cell, if only at a corner.
pub spec fn passes_over(from: Spot, to: Spot, cell: Cell) -> Bool {
  is_between(from.cell().x, cell.x, to.cell().x)
    and is_between(from.cell().y, cell.y, to.cell().y)
    and (any right in 0..=1, down in 0..=1 { side_of(from, to, cell.x + right, cell.y + down) >= 0 })
    and any right in 0..=1, down in 0..=1 { side_of(from, to, cell.x + right, cell.y + down) <= 0 }
}

spec fn is_between(one_end: Int, at: Int, other_end: Int) -> Bool {
  one_end <= at <= other_end or other_end <= at <= one_end
}

// Its sign says which side of the line this corner of the grid is on.
spec fn side_of(from: Spot, to: Spot, x: Int, y: Int) -> Int {
  (x * grain - from.x) * (to.y - from.y) - (y * grain - from.y) * (to.x - from.x)
}
