// A gate as a plain row of cells, which is quick to change, and may have pieces that fall apart.
import ./gate { Frame, Gate, Piece, Wood }
import ./grid { Cell, Direction }
import ./shape { Shape }

// A gate has at most one piece of each wood.
pub const max_pieces = Wood.all.size

// A cell's fill is its piece's turn in the maker's order, or else one of these. They come straight
// after the turns, so that a fill can index a table.
pub const solid = max_pieces
pub const empty = max_pieces + 1
const fill_count = max_pieces + 2

// The cells are those of `Frame.cells`, so a row has the frame at each end.
pub data Draft { row_size: Int, fills: List<Int> }

pub fn Draft.of(gate: Gate) -> Draft {
  fills = gate.frame.cells().map(cell => {
    gate.pieces.find_where(piece => piece.shape.has(cell.x, cell.y))
      else if gate.frame.is_solid(cell.x, cell.y) { solid } else { empty }
  })

  Draft { row_size: gate.frame.width + 2, fills }
}

// Whether each piece is connected, and has at least half of the cells that it has in `mine`.
pub fn Draft.is_true_to(self, mine: Draft) -> Bool {
  var spare = [0; fill_count], sizes = [0; fill_count], last = [0; fill_count]
  for at, fill in @fills {
    spare[mine.fills[at]] += if fill == mine.fills[at] { 1 } else { -1 }
    sizes[fill] += 1
    last[fill] = at
  }

  if max_pieces.any_below(piece => spare[piece] < 0) { return false }
  var unreached = copy @fills, waiting = List<Int>()
  for piece in 0..max_pieces {
    if sizes[piece] == 0 { break }
    unreached[last[piece]] = empty
    waiting.push(last[piece])
    while waiting.pop() is some(at) {
      sizes[piece] -= 1
      for way in 0..4 {
        next = @beside(at, way)
        if unreached[next] != piece { continue }
        unreached[next] = empty
        waiting.push(next)
      }
    }

    if sizes[piece] > 0 { return false }
  }

  true
}

// The ways are numbered as Direction's are.
pub fn Draft.beside(self, at: Int, way: Int) -> Int {
  at + Direction.all[way].dx + Direction.all[way].dy * @row_size
}

// The gate that this is a draft of. `order` has the turns that its pieces had in `mine`.
pub fn Draft.to_gate(self, mine: Gate, order: [Int]) -> Gate? {
  var pieces = List<Piece>()
  for turn in order {
    shape = try Shape.of(@cells_with(turn, mine.frame))
    pieces.push(Piece { wood: mine.pieces[turn].wood, shape })
  }

  openings = @cells_with(empty, mine.frame).filter(cell => mine.frame.can_open(cell))
  Gate.of(Frame { ..mine.frame, openings }, pieces)
}

fn Draft.cells_with(self, fill: Int, frame: Frame) -> List<Cell> {
  frame.cells().filter(cell => @fills[(cell.y + 1) * @row_size + cell.x + 1] == fill)
}
