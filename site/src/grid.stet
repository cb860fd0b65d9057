// The squared paper that a gate is drawn on. x grows to the right, and y grows downward.

// A gate is at most this many cells wide and high, inside its frame.
pub const max_side = 8

pub data Cell { x: Int, y: Int }

pub table Direction | dx: Int | dy: Int {
  up                | 0       | -1
  right             | 1       | 0
  down              | 0       | 1
  left              | -1      | 0
}

// Cells that only meet at a corner don't touch, since wood that's joined like that falls apart.
pub fn touches(a: Cell, b: Cell) -> Bool {
  claim result == Direction.all.any(way => b.x - a.x == way.dx and b.y - a.y == way.dy)

  (a.x - b.x).abs() + (a.y - b.y).abs() == 1
}
