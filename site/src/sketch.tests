import ./drawn { cells_at, drawn, drawn_code, knot, rough }

fn pinned(places: [(Int, Int)]) -> Sketch { Sketch(drawn("lwcb", rough), cells_at(places)) }

test "wood, gaps, frame and openings can be pinned, and corners can't" {
  expect pinned([(0, 0), (4, 0), (5, 2), (2, -1), (-1, -1), (5, 5), (6, 0), (0, 0)]).pins
    == cells_at([(2, -1), (0, 0), (4, 0), (5, 2)])
}

test "pins move with the right and bottom sides" {
  sketch = pinned([(5, 2), (1, 5), (-1, 4), (4, 4)])
  expect sketch.resized(7, 6).pins == cells_at([(7, 2), (-1, 4), (4, 4), (1, 6)])
  expect sketch.resized(7, 6).resized(5, 5) == sketch
}

test "a pin whose cell is cut off doesn't land on the side that takes its place" {
  sketch = pinned([(4, -1), (4, 0), (4, 5), (0, 4), (-1, 4), (5, 4), (3, 3)])
  expect sketch.resized(4, 5).pins == cells_at([(3, 3), (-1, 4), (0, 4), (4, 4)])
  expect sketch.resized(5, 4).pins == cells_at([(4, -1), (4, 0), (3, 3), (4, 4)])
}

test "a sketch with no pins is written as its gate always was" {
  expect pinned([]).write() == drawn_code("lwcb", rough)
  expect Sketch.read(drawn_code("lwcb", rough)) == pinned([])
}

const marks = "010000" + "000000" + "000100" + "000000" + "000001" + "000000"

test "a saved sketch keeps its meaning" {
  expect Sketch.read("{drawn_code("cba", knot)}/{marks}")
    == Sketch(drawn("cba", knot), cells_at([(0, -1), (2, 1), (4, 3)]))
}

test "pins that don't fit their gate are refused" {
  damaged = each("", marks + "0", marks[1..], "1" + marks[1..], marks.replace("1", "x"))
  expect Sketch.read("{drawn_code("cba", knot)}/{damaged}") is none
}

type Near = Int where -1 <= it <= 8

test "pins read back at every size" (width: Side, height: Side, places: List<(Near, Near)>) {
  sketch = Sketch(Gate.blank(width, height), places.map(((x, y)) => Cell { x, y }))
  expect Sketch.read(sketch.write()) == sketch
}
