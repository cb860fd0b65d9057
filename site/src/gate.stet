// A gate as its maker designed it: a frame with openings, and pieces in the order they should
// leave.
import ./grid { Cell, max_side }
import ./shape { Shape }

pub const min_side = 4

pub type Side = Int where min_side <= it <= max_side

// A piece is known by its wood, so a gate has at most one of each.
pub table Wood | label: Str | letter: u8 {
  ash          | "Ash"      | 'a'
  birch        | "Birch"    | 'b'
  cherry       | "Cherry"   | 'c'
  elm          | "Elm"      | 'e'
  larch        | "Larch"    | 'l'
  oak          | "Oak"      | 'o'
  plum         | "Plum"     | 'p'
  walnut       | "Walnut"   | 'w'
}

pub data Piece { key wood: Wood, shape: Shape }

// The inside runs from (0, 0) to (width - 1, height - 1). The frame is one cell thick around that,
// and is solid except at its openings.
pub data Frame { width: Side, height: Side, openings: List<Cell> }

pub fn Frame.is_inside(self, x: Int, y: Int) -> Bool { 0 <= x < @width and 0 <= y < @height }

// Whether a cell is within the frame's outer edge, which includes the openings.
pub fn Frame.encloses(self, x: Int, y: Int) -> Bool { -1 <= x <= @width and -1 <= y <= @height }

pub fn Frame.is_solid(self, x: Int, y: Int) -> Bool {
  @encloses(x, y) and not @is_inside(x, y) and not @openings.has(Cell { x, y })
}

// The corners can't be opened, since they hold the frame together.
pub fn Frame.can_open(self, cell: Cell) -> Bool {
  @encloses(cell.x, cell.y) and (0 <= cell.x < @width) != (0 <= cell.y < @height)
}

// Every cell within the frame's outer edge, in reading order.
pub fn Frame.cells(self) -> List<Cell> {
  claim every cell: Cell { result.has(cell) == @encloses(cell.x, cell.y) }

  var cells = List<Cell>()
  for y in -1..@height + 1 {
    for x in -1..@width + 1 { cells.push(Cell { x, y }) }
  }

  cells
}

pub type Gate { pub readonly frame: Frame, pub readonly pieces: List<Piece> }
  claim is_well_cut(@frame, @pieces)

// Every piece is inside the frame, and no two have a cell or a wood in common.
pub fn is_well_cut(frame: Frame, pieces: [Piece]) -> Bool {
  claim result
    == ((every cell in frame.openings { frame.can_open(cell) })
      and (every piece in pieces {
        every cell in piece.shape.cells { frame.is_inside(cell.x, cell.y) }
      })
      and every later in 0..pieces.size {
        every earlier in 0..later { are_distinct(pieces[earlier], pieces[later]) }
      })

  if not frame.openings.all(cell => frame.can_open(cell)) { return false }
  for at, piece in pieces {
    if not piece.shape.cells.all(cell => frame.is_inside(cell.x, cell.y)) { return false }
    if not pieces[..at].all(earlier => are_distinct(earlier, piece)) { return false }
  }

  true
}

fn are_distinct(a: Piece, b: Piece) -> Bool {
  a.wood != b.wood and not a.shape.cells.any(cell => b.shape.has(cell.x, cell.y))
}

pub fn Gate.of(take frame: Frame, take pieces: List<Piece>) -> Gate? {
  claim (result is not none) == is_well_cut(frame, pieces)
  claim if result is some(gate) { gate.frame == frame and gate.pieces == pieces }

  if is_well_cut(frame, pieces) { Gate { frame, pieces } } else { none }
}

pub fn Gate.blank(width: Side, height: Side) -> Gate {
  Gate { frame: Frame { width, height, openings: [] }, pieces: [] }
}

pub spec fn is_covered(pieces: [Piece], wood: Wood, cell: Cell) -> Bool {
  any piece in pieces { piece.wood == wood and piece.shape.cells.has(cell) }
}

pub fn Gate.wood_at(self, cell: Cell) -> Wood? {
  claim every wood: Wood { (result == wood) == is_covered(@pieces, wood, cell) }

  @pieces.first_where(piece => piece.shape.has(cell.x, cell.y))?.wood
}

// Where the piece of this wood comes in the intended order, counting from 0.
pub fn Gate.turn_of(self, wood: Wood) -> Int? { @pieces.find_where(piece => piece.wood == wood) }

// The cells inside the frame that no piece covers.
pub fn Gate.gaps(self) -> List<Cell> {
  claim every cell: Cell {
    result.has(cell)
      == (@frame.is_inside(cell.x, cell.y)
        and every piece in @pieces { not piece.shape.cells.has(cell) })
  }

  @frame.cells().filter(cell => @frame.is_inside(cell.x, cell.y) and @wood_at(cell) is none)
}

// Whether the two gates are the same size, and have the same wood and openings except at `cells`.
pub spec fn differ_only_at(a: Gate, b: Gate, cells: [Cell]) -> Bool {
  a.frame.width == b.frame.width and a.frame.height == b.frame.height and every cell: Cell {
    if not cells.has(cell) {
      a.frame.openings.has(cell) == b.frame.openings.has(cell) and every wood: Wood {
        is_covered(a.pieces, wood, cell) == is_covered(b.pieces, wood, cell)
      }
    }
  }
}
