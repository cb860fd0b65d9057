import ./drawn { cells_at }

test "one cell is a rounded square, a little inside its edges" {
  expect path([Cell { x: 2, y: 0 }], 0.1, 0.2)
    == "M2.70,0.10Q2.90,0.10 2.90,0.30L2.90,0.70Q2.90,0.90 2.70,0.90"
      + "L2.30,0.90Q2.10,0.90 2.10,0.70L2.10,0.30Q2.10,0.10 2.30,0.10Z"
}

test "an L has six corners" {
  corners = loops(cells_at([(0, 0), (0, 1), (1, 1)])).flat_map(found => found)
  expect corners.map(at => (at.x, at.y)) == [(1, 0), (1, 1), (2, 1), (2, 2), (0, 2), (0, 0)]
}

type Near = Int where -1 <= it <= 2

// A ray going left from a cell crosses the outline an odd number of times just if it's inside.
test "the outline surrounds its cells and no others" (places: [(Near, Near)], x: Near, y: Near) {
  var crossings = 0
  for corners in loops(places.map(((left, top)) => Cell { x: left, y: top })) {
    for i, a in corners {
      b = corners[(i + 1) % corners.size]
      if a.x == b.x and a.x <= x and min(a.y, b.y) <= y < max(a.y, b.y) { crossings += 1 }
    }
  }

  expect (crossings % 2 == 1) == places.has((x, y))
}

expect middle_cell(cells_at([(0, 0), (1, 0), (2, 0), (0, 1), (2, 1)])) == Cell { x: 1, y: 0 }
