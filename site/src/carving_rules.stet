// The changes that a maker can make to a gate. Each gives a new gate, or is refused whole.
import ./gate { Frame, Gate, Piece, Side, Wood, is_covered }
import ./grid { Cell }
import ./shape { Shape, is_island }

// The change would leave this wood in more than one part.
pub data WouldSplit { wood: Wood }

// Gives these cells to a wood, or empties them if that's none. A wood that's new to the gate comes
// last in the order, and a piece that loses all of its cells is gone.
pub fn carve(gate: Gate, cells: [Cell], wood: Wood?) -> Gate fails WouldSplit {
  claim if succeeds {
    result.frame == gate.frame and every owner: Wood, cell: Cell {
      is_covered(result.pieces, owner, cell) == is_left_to(owner, cell, gate, cells, wood)
    }
  }

  claim if succeeds { keeps_turns(gate.pieces, result.pieces) }
  claim if fails WouldSplit { wood: split } {
    any left: List<Cell> {
      falls_apart(left)
        and every cell: Cell { left.has(cell) == is_left_to(split, cell, gate, cells, wood) }
    }
  }

  inside = cells.filter(cell => gate.frame.is_inside(cell.x, cell.y))
  var woods = gate.pieces.map(piece => piece.wood)
  if wood is some(added) and not woods.has(added) { woods.push(added) }

  var pieces = List<Piece>()
  for done, each_wood in woods {
    invariant every owner: Wood, cell: Cell {
      is_covered(pieces, owner, cell)
        == (woods[..done].has(owner) and is_left_to(owner, cell, gate, cells, wood))
    }

    invariant every piece in pieces { woods[..done].has(piece.wood) }
    invariant keeps_turns(gate.pieces, pieces)

    var owned = cells_of(gate, each_wood).filter(cell => not inside.has(cell))
    if each_wood == wood { owned.extend(inside) }
    prove every cell: Cell {
      owned.has(cell) == is_left_to(each_wood, cell, gate, cells, wood)
    }

    add_piece(edit pieces, each_wood, owned)
  }

  checked(gate.frame, pieces)
}

// Whether `owner` should have this cell, once `cells` have been given to `wood`.
spec fn is_left_to(owner: Wood, cell: Cell, gate: Gate, cells: [Cell], wood: Wood?) -> Bool {
  if cells.has(cell) and gate.frame.is_inside(cell.x, cell.y) {
    wood == owner
  } else {
    is_covered(gate.pieces, owner, cell)
  }
}

spec fn falls_apart(cells: [Cell]) -> Bool {
  any part: List<Cell> { is_island(part, cells) }
}

// No piece has got ahead of one that it used to follow, and no new piece is ahead of an old one.
pub spec fn keeps_turns(before: [Piece], after: [Piece]) -> Bool {
  every first: Wood, second: Wood {
    if is_ahead(after, first, second) and before.any(piece => piece.wood == second) {
      is_ahead(before, first, second)
    }
  }
}

spec fn is_ahead(pieces: [Piece], first: Wood, second: Wood) -> Bool {
  any later in 0..pieces.size {
    pieces[later].wood == second and any earlier in 0..later { pieces[earlier].wood == first }
  }
}

// Opens or closes these cells of the frame.
pub fn cut_frame(gate: Gate, cells: [Cell], is_open: Bool) -> Gate {
  claim result.pieces == gate.pieces
  claim result.frame.width == gate.frame.width and result.frame.height == gate.frame.height
  claim every cell: Cell {
    result.frame.openings.has(cell)
      == if cells.has(cell) and gate.frame.can_open(cell) {
        is_open
      } else {
        gate.frame.openings.has(cell)
      }
  }

  openings = gate.frame.cells().filter(cell => {
    gate.frame.can_open(cell)
      and if cells.has(cell) { is_open } else { gate.frame.openings.has(cell) }
  })

  checked(Frame { ..gate.frame, openings }, gate.pieces)
}

// Moves the right and bottom sides of the frame, which take their openings with them.
pub fn resize(gate: Gate, width: Side, height: Side) -> Gate fails WouldSplit {
  claim if succeeds {
    result.frame.width == width
      and result.frame.height == height
      and keeps_turns(gate.pieces, result.pieces)
  }

  claim if succeeds {
    every owner: Wood, cell: Cell {
      is_covered(result.pieces, owner, cell)
        == (is_covered(gate.pieces, owner, cell) and cell.x < width and cell.y < height)
    }
  }

  claim if succeeds {
    every cell: Cell {
      result.frame.openings.has(cell)
        == (result.frame.can_open(cell) and any was in gate.frame.openings {
          cell.x == (if was.x == gate.frame.width { width } else { was.x })
            and cell.y == if was.y == gate.frame.height { height } else { was.y }
        })
    }
  }

  claim if fails WouldSplit { wood: split } {
    any left: List<Cell> {
      falls_apart(left) and every cell: Cell {
        left.has(cell)
          == (is_covered(gate.pieces, split, cell) and cell.x < width and cell.y < height)
      }
    }
  }

  moved = gate.frame.openings.map(cell => Cell {
    x: if cell.x == gate.frame.width { width } else { cell.x },
    y: if cell.y == gate.frame.height { height } else { cell.y },
  })

  closed = Frame { width, height, openings: [] }
  var pieces = List<Piece>()
  for done, piece in gate.pieces {
    invariant every owner: Wood, cell: Cell {
      is_covered(pieces, owner, cell)
        == (is_covered(gate.pieces[..done], owner, cell) and cell.x < width and cell.y < height)
    }

    invariant every kept in pieces {
      any at in 0..done { gate.pieces[at].wood == kept.wood }
    }

    invariant keeps_turns(gate.pieces, pieces)

    left = piece.shape.cells.filter(cell => closed.is_inside(cell.x, cell.y))
    prove every cell: Cell {
      left.has(cell)
        == (is_covered(gate.pieces, piece.wood, cell) and cell.x < width and cell.y < height)
    }

    add_piece(edit pieces, piece.wood, left)
  }

  cut_frame(checked(closed, pieces), moved, true)
}

// Gives a piece another turn in the order. The rest keep theirs among themselves.
pub fn reorder(gate: Gate, wood: Wood, turn: Int) -> Gate {
  claim result.frame == gate.frame and is_permutation(result.pieces, gate.pieces)
  claim every first: Wood, second: Wood {
    if first != wood and second != wood {
      is_ahead(result.pieces, first, second) == is_ahead(gate.pieces, first, second)
    }
  }

  claim if 0 <= turn < gate.pieces.size and gate.pieces.any(piece => piece.wood == wood) {
    result.pieces[turn].wood == wood
  }

  var pieces = gate.pieces
  piece = pieces.remove(gate.turn_of(wood) else return gate)
  pieces.insert(turn.clamp(0, pieces.size), piece)
  checked(gate.frame, pieces)
}

pub fn remove(gate: Gate, wood: Wood) -> Gate {
  claim result.frame == gate.frame and keeps_turns(gate.pieces, result.pieces)
  claim every piece: Piece {
    result.pieces.has(piece) == (gate.pieces.has(piece) and piece.wood != wood)
  }

  checked(gate.frame, gate.pieces.filter(piece => piece.wood != wood))
}

fn cells_of(gate: Gate, wood: Wood) -> List<Cell> {
  claim every cell: Cell { result.has(cell) == is_covered(gate.pieces, wood, cell) }

  gate.pieces.filter(piece => piece.wood == wood).flat_map(piece => piece.shape.cells)
}

// The cells are put in reading order, so that equal gates are equal however they were carved.
fn add_piece(edit pieces: List<Piece>, wood: Wood, cells: [Cell]) fails WouldSplit {
  claim if fails WouldSplit { wood: split } { split == wood and falls_apart(cells) }
  claim if succeeds {
    every owner: Wood, cell: Cell {
      is_covered(pieces, owner, cell)
        == (is_covered(old pieces, owner, cell) or (owner == wood and cells.has(cell)))
    }
  }

  claim identical(pieces, old pieces)
    or (pieces.size == (old pieces).size + 1
      and identical(pieces[..pieces.size - 1], old pieces)
      and pieces[pieces.size - 1].wood == wood)

  if cells.is_empty() { return }
  shape = Shape.of(cells.sorted_by(cell => (cell.y, cell.x))) else fail WouldSplit { wood }
  pieces.push(Piece { wood, shape })
}

fn checked(frame: Frame, pieces: [Piece]) -> Gate {
  claim identical(result.frame, frame) and identical(result.pieces, pieces)

  Gate.of(frame, pieces) else panic("a change left pieces overlapping, or outside the frame")
}
