import ./drawn { cells_at }

type Near = Int where 0 <= it <= 2

test "a hook is one shape, in whatever order its cells come" {
  hook = Shape.of(cells_at([(2, 0), (0, 0), (1, 1), (2, 1), (0, 1)])) else panic("it's connected")
  expect hook.cells.size == 5
  expect hook.has(2, 0) and hook.has(0, 1)
  expect not hook.has(1, 0) and not hook.has(-1, 1) and not hook.has(8, 0)
}

test "cells that only meet at a corner aren't a shape" {
  expect Shape.of(cells_at([(0, 0), (1, 1)])) is none
}

test "the end of one row doesn't touch the start of the next" {
  expect Shape.of(cells_at([(7, 0), (0, 1)])) is none
}

expect Shape.of([]) is none

test "a shape is made just when a flood from one cell reaches the rest" (places: [(Near, Near)]) {
  cells = places.map(((x, y)) => Cell { x, y })
  var wet = Set.of(cells[..min(1, cells.size)])
  for _ in 0..9 {
    for cell in cells {
      around = [(1, 0), (-1, 0), (0, 1), (0, -1)]
      if around.any(((x, y)) => wet.has(Cell { x: cell.x + x, y: cell.y + y })) { wet.add(cell) }
    }
  }

  is_connected = cells.size > 0 and cells.all(cell => wet.has(cell))
  expect Shape.of(cells)?.cells.size == if is_connected { some(wet.size) } else { none }
}
