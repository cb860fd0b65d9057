// The shape of one piece of wood, which can't be made unless it's connected.
import ./grid { Cell, max_side, touches }

pub type Shape { pub readonly cells: List<Cell>, is_filled: List<Bool> }
  // The cells are listed so that each touches an earlier one, and so all are joined to the first.
  claim @cells.size > 0 and is_chained(@cells)
  claim every cell in @cells { is_on_paper(cell) }
  // is_filled is an index of the cells, which the search consults millions of times.
  claim is_index(@is_filled, @cells)

spec fn is_chained(cells: [Cell]) -> Bool {
  every later in 1..cells.size {
    any earlier in 0..later { touches(cells[earlier], cells[later]) }
  }
}

spec fn is_index(is_filled: [Bool], cells: [Cell]) -> Bool {
  is_filled.size == max_side * max_side and every x in 0..max_side {
    every y in 0..max_side { is_filled[y * max_side + x] == cells.has(Cell { x, y }) }
  }
}

// Whether `part` is some of the cells, and touches none of the rest.
pub spec fn is_island(part: [Cell], cells: [Cell]) -> Bool {
  part.size > 0
    and (every cell in part { cells.has(cell) })
    and (any cell in cells { not part.has(cell) })
    and every inner in part {
      every cell in cells {
        if touches(inner, cell) { part.has(cell) }
      }
    }
}

pub fn is_on_paper(cell: Cell) -> Bool { 0 <= cell.x < max_side and 0 <= cell.y < max_side }

// Returns none if there are no cells, or if they fall into several parts.
pub fn Shape.of(cells: [Cell]) -> Shape? {
  require cells.all(is_on_paper)
  claim if result is some(shape) {
    (every cell in cells { shape.cells.has(cell) })
      and every cell in shape.cells { cells.has(cell) }
  }

  claim if result is none and cells.size > 0 {
    any part: List<Cell> { is_island(part, cells) }
  }

  var joined: List<Cell> = [try cells.first()]
  while next_to_join(joined, cells) is some(cell) { joined.push(cell) }
  if cells.any(cell => not joined.has(cell)) { return none }
  Shape { is_filled: index_of(joined), cells: joined }
}

fn next_to_join(joined: [Cell], cells: [Cell]) -> Cell? {
  cells.first_where(cell => not joined.has(cell) and joined.any(other => touches(other, cell)))
}

fn index_of(cells: [Cell]) -> List<Bool> {
  claim is_index(result, cells)

  List.filled_by(max_side * max_side, at => cells.has(Cell { x: at % max_side, y: at / max_side }))
}

pub fn Shape.has(self, x: Int, y: Int) -> Bool {
  claim result == @cells.has(Cell { x, y })

  0 <= x < max_side and 0 <= y < max_side and @is_filled[y * max_side + x]
}
