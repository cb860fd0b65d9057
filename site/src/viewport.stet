// The part of the grid that the stage shows, and where a point of the screen falls in it.
import ./gate { Frame }
import ./grid { Cell }
import ./line { Spot, grain }
import ./physics { Offset }

// A place on the grid, which needn't be a whole number of cells.
pub data Point { x: F64, y: F64 }

pub fn Point.spot(self) -> Spot { Spot { x: in_spots(@x), y: in_spots(@y) } }

fn in_spots(cells: F64) -> Int {
  (cells * F64(grain)).floor().to_int_clamped(-999 * grain, 999 * grain)
}

pub fn Point.minus(self, other: Point) -> Point { Point { x: @x - other.x, y: @y - other.y } }

pub fn Point.of(offset: Offset) -> Point { Point { x: F64(offset.x), y: F64(offset.y) } }

pub fn Point.nearest_offset(self) -> Offset {
  Offset { x: @x.round().to_int_clamped(-99, 99), y: @y.round().to_int_clamped(-99, 99) }
}

// The room around the gate's inside, in cells, which has the frame and whatever slides out of it.
const margin = 2.75

// The view is widened, if need be, to take in the cells of `also`.
pub fn view_box(frame: Frame, also: [Cell] = []) -> Text {
  var left = -margin
  var top = -margin
  var right = F64(frame.width) + margin
  var bottom = F64(frame.height) + margin
  for cell in also {
    (left, right) = (min(left, F64(cell.x) - 0.5), max(right, F64(cell.x) + 1.5))
    (top, bottom) = (min(top, F64(cell.y) - 0.5), max(bottom, F64(cell.y) + 1.5))
  }

  "{left} {top} {right - left} {bottom - top}"
}

// x and y are pixels from the corner of a stage of this size. The browser centers the view box in
// the stage, as large as it fits.
pub fn point_at(frame: Frame, x: F64, y: F64, width: F64, height: F64) -> Point {
  (columns, rows) = (F64(frame.width), F64(frame.height))
  cell_size = min(width / (columns + 2.0 * margin), height / (rows + 2.0 * margin))
  Point {
    x: columns / 2.0 + (x - width / 2.0) / cell_size,
    y: rows / 2.0 + (y - height / 2.0) / cell_size,
  }
}

test "a wide stage has the gate in its middle" {
  frame = Frame { width: 4, height: 6, openings: [] }
  expect point_at(frame, 500.0, 115.0, 1000.0, 230.0) == Point { x: 2.0, y: 3.0 }
  expect point_at(frame, 450.0, 55.0, 1000.0, 230.0).spot().cell() == Cell { x: -1, y: 0 }
}
