// A gate as a plain row of cells, which is quick to change, and may have pieces that fall apart.
import ./gate { Frame, Gate, Piece }
import ./grid { Cell }
import ./shape { Shape }

// A cell holds a piece, which is given by its turn in the maker's order, or else one of these.
pub const solid = 8
pub const empty = 9

// The cells are those of `Frame.cells`, so a row has the frame at each end.
pub data Draft { row_size: Int, fills: List<Int> }

pub fn Draft.of(gate: Gate) -> Draft {
  fills = gate.frame.cells().map(cell => {
    gate.pieces.find_where(piece => piece.shape.has(cell.x, cell.y))
      else if gate.frame.is_solid(cell.x, cell.y) { solid } else { empty }
  })

  Draft { row_size: gate.frame.width + 2, fills }
}

// The gate that this is a draft of. `order` has the turns that its pieces had in `mine`.
pub fn Draft.to_gate(self, mine: Gate, order: [Int]) -> Gate? {
  var pieces = List<Piece>()
  for turn in order {
    shape = try Shape.of(@cells_with(turn, mine.frame))
    pieces.push(Piece { wood: mine.pieces[turn].wood, shape })
  }

  openings = @cells_with(empty, mine.frame).filter(cell => mine.frame.can_open(cell))
  Gate.of(Frame { ..mine.frame, openings }, pieces)
}

fn Draft.cells_with(self, fill: Int, frame: Frame) -> List<Cell> {
  frame.cells().filter(cell => @fills[(cell.y + 1) * @row_size + cell.x + 1] == fill)
}
