// A gate as a short text, which is how it's saved, and how it travels in a link.
//
// The text has the rows from top to bottom with the frame around them, and then the order, all
// joined by dashes. An x is solid frame, a 0 is empty, and any other letter is a wood.
import ./gate { Frame, Gate, Piece, Side, Wood }
import ./grid { Cell }
import ./shape { Shape }

const solid: u8 = 'x'
const empty: u8 = '0'

pub fn write(gate: Gate) -> Text {
  var text = ""
  for cell in gate.frame.cells() {
    text.push_char(Char(letter_at(gate, cell)))
    if cell.x == gate.frame.width { text.push('-') }
  }

  for piece in gate.pieces { text.push_char(Char(piece.wood.letter)) }
  text
}

fn letter_at(gate: Gate, cell: Cell) -> u8 {
  if gate.frame.is_solid(cell.x, cell.y) { solid } else { gate.wood_at(cell)?.letter else empty }
}

// Returns none for any text that `write` couldn't have made.
pub fn read(text: Str) -> Gate? {
  claim if result is some(gate) { write(gate) == text }

  (grid, some(order)) = text.cut_last('-') else return none
  rows = grid.split('-').list()
  width = try Side.of(rows[0].size - 2)
  height = try Side.of(rows.size - 2)
  if rows.any(row => row.size != width + 2) { return none }

  closed = Frame { width, height, openings: [] }
  openings = cells_marked(rows, closed, empty).filter(cell => closed.can_open(cell))
  var pieces = List<Piece>()
  for letter in order.bytes {
    wood = try Wood.all.first_where(wood => wood.letter == letter)
    cells = cells_marked(rows, closed, letter).filter(cell => closed.is_inside(cell.x, cell.y))
    pieces.push(Piece { wood, shape: try Shape.of(cells) })
  }

  // Writing it out again catches any letter that was passed over, such as a wood with no turn.
  gate = try Gate.of(Frame { width, height, openings }, pieces)
  if write(gate) == text { gate } else { none }
}

fn cells_marked(rows: [Str], frame: Frame, letter: u8) -> List<Cell> {
  frame.cells().filter(cell => rows[cell.y + 1][cell.x + 1] == letter)
}
