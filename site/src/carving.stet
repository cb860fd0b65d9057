// The changes that a maker can make to a gate. Each gives a new gate, or is refused whole.
import ./gate { Frame, Gate, Piece, Side, Wood }
import ./grid { Cell }
import ./shape { Shape }

// The change would leave this wood in more than one part.
pub data WouldSplit { wood: Wood }

// Gives these cells to a wood, or empties them if that's none. A wood that's new to the gate comes
// last in the order, and a piece that loses all of its cells is gone.
pub fn carve(gate: Gate, cells: [Cell], wood: Wood?) -> Gate fails WouldSplit {
  inside = cells.filter(cell => gate.frame.is_inside(cell.x, cell.y))
  var woods = gate.pieces.map(piece => piece.wood)
  if wood is some(added) and not woods.has(added) { woods.push(added) }

  var pieces = List<Piece>()
  for each_wood in woods {
    var owned = cells_of(gate, each_wood).filter(cell => not inside.has(cell))
    if each_wood == wood { owned.extend(inside) }
    add_piece(edit pieces, each_wood, owned)
  }

  checked(gate.frame, pieces)
}

// Opens or closes these cells of the frame.
pub fn cut_frame(gate: Gate, cells: [Cell], is_open: Bool) -> Gate {
  openings = gate.frame.cells().filter(cell => {
    gate.frame.can_open(cell)
      and if cells.has(cell) { is_open } else { gate.frame.openings.has(cell) }
  })

  checked(Frame { ..gate.frame, openings }, gate.pieces)
}

// Moves the right and bottom sides of the frame, which take their openings with them.
pub fn resize(gate: Gate, width: Side, height: Side) -> Gate fails WouldSplit {
  moved = gate.frame.openings.map(cell => Cell {
    x: if cell.x == gate.frame.width { width } else { cell.x },
    y: if cell.y == gate.frame.height { height } else { cell.y },
  })

  closed = Frame { width, height, openings: [] }
  var pieces = List<Piece>()
  for piece in gate.pieces {
    add_piece(
      edit pieces,
      piece.wood,
      piece.shape.cells.filter(cell => closed.is_inside(cell.x, cell.y)),
    )
  }

  cut_frame(checked(closed, pieces), moved, true)
}

// Gives a piece another turn in the order. The rest keep theirs among themselves.
pub fn reorder(gate: Gate, wood: Wood, turn: Int) -> Gate {
  var pieces = gate.pieces
  piece = pieces.remove(gate.turn_of(wood) else return gate)
  pieces.insert(turn.clamp(0, pieces.size), piece)
  checked(gate.frame, pieces)
}

pub fn remove(gate: Gate, wood: Wood) -> Gate {
  checked(gate.frame, gate.pieces.filter(piece => piece.wood != wood))
}

fn cells_of(gate: Gate, wood: Wood) -> List<Cell> {
  gate.pieces.filter(piece => piece.wood == wood).flat_map(piece => piece.shape.cells)
}

// The cells are put in reading order, so that equal gates are equal however they were carved.
fn add_piece(edit pieces: List<Piece>, wood: Wood, cells: [Cell]) fails WouldSplit {
  if cells.is_empty() { return }
  shape = Shape.of(cells.sorted_by(cell => (cell.y, cell.x))) else fail WouldSplit { wood }
  pieces.push(Piece { wood, shape })
}

fn checked(frame: Frame, pieces: [Piece]) -> Gate {
  Gate.of(frame, pieces) else panic("a change left pieces overlapping, or outside the frame")
}
