// The squared paper that a gate is drawn on. x grows to the right, and y grows downward.

// A gate is at most this many cells wide and high, inside its frame.
pub const max_side = 8

pub data Cell { x: Int, y: Int }

pub table Direction | dx: Int | dy: Int {
  up                | 0       | -1
  right             | 1       | 0
  down              | 0       | 1
  left              | -1      | 0
}

claim every way: Direction { way.dx.abs() + way.dy.abs() == 1 }

pub fn Direction.clockwise(self) -> Direction { Direction.all[(Int(self) + 1) % 4] }

pub fn Direction.opposite(self) -> Direction {
  claim result.dx == -@dx and result.dy == -@dy

  Direction.all[(Int(self) + 2) % 4]
}

pub fn Cell.next(self, way: Direction) -> Cell { Cell { x: @x + way.dx, y: @y + way.dy } }

// The directions that lead nearer to a place that's x and y away, with the longer way first.
pub fn ways_toward(x: Int, y: Int) -> List<Direction> {
  claim every way: Direction { result.has(way) == (way.dx * x + way.dy * y > 0) }

  Direction.all
    .filter(way => way.dx * x + way.dy * y > 0)
    .sorted_by(way => -(way.dx * x + way.dy * y))
}

pub table arrow_key(key: Str) -> Direction? {
  "ArrowUp"    => :up
  "ArrowRight" => :right
  "ArrowDown"  => :down
  "ArrowLeft"  => :left
  else         => none
}

// The smallest rectangle around some cells.
pub data Bounds { left: Int, top: Int, width: Int, height: Int }

pub fn bounds_of(cells: [Cell]) -> Bounds {
  require cells.size > 0

  (xs, ys) = (cells.map(cell => cell.x).sorted(), cells.map(cell => cell.y).sorted())
  last = cells.size - 1
  Bounds { left: xs[0], top: ys[0], width: xs[last] - xs[0] + 1, height: ys[last] - ys[0] + 1 }
}

// Cells that only meet at a corner don't touch, since wood that's joined like that falls apart.
pub fn touches(a: Cell, b: Cell) -> Bool {
  claim result == Direction.all.any(way => b.x - a.x == way.dx and b.y - a.y == way.dy)

  (a.x - b.x).abs() + (a.y - b.y).abs() == 1
}
