// A finished gate to offer the maker, which can't be made unless it's sound and still their sketch.
// Whatever looks for one needs no proof of its own.
import ./gate { Gate, Piece, Wood, differ_only_at, is_covered }
import ./grid { Cell }
import ./physics { is_looser_than, keeps_order, slides_apart }
import ./search { examine, quick_limit }
import ./sketch { Sketch }

pub const max_changes = 12

pub data Request { sketch: Sketch, may_reorder: Bool }

pub type Offer {
  pub readonly request: Request,
  pub readonly gate: Gate,
  pub readonly changed: List<Cell>,
  pub readonly slides: Int,
}
  claim keeps_order(@gate) and slides_apart(@gate) and not is_looser_than(@gate, 20_000)
  claim differ_only_at(@request.sketch.gate, @gate, @changed) and @changed.size <= 12
  claim every cell in @changed { differ_at(@request.sketch.gate, @gate, cell) }
  claim every pin in @request.sketch.pins { not differ_at(@request.sketch.gate, @gate, pin) }
  claim has_same_pieces(@request.sketch.gate, @gate)
  claim @request.may_reorder
    or every turn, piece in @request.sketch.gate.pieces { @gate.pieces[turn].wood == piece.wood }

spec fn differ_at(a: Gate, b: Gate, cell: Cell) -> Bool {
  a.frame.openings.has(cell) != b.frame.openings.has(cell) or any wood: Wood {
    is_covered(a.pieces, wood, cell) != is_covered(b.pieces, wood, cell)
  }
}

// There are as many pieces, and each of mine has at least half of its cells where they were.
spec fn has_same_pieces(mine: Gate, other: Gate) -> Bool {
  other.pieces.size == mine.pieces.size and every piece in mine.pieces {
    any kept in other.pieces {
      kept.wood == piece.wood
        and 2 * piece.shape.cells.count(cell => kept.shape.cells.has(cell))
          >= piece.shape.cells.size
    }
  }
}

// Returns none unless the gate is still the maker's sketch, and the ordinary search calls it
// forced.
pub fn Offer.of(request: Request, gate: Gate) -> Offer? {
  claim if result is some(offer) { offer.request == request and offer.gate == gate }

  mine = request.sketch.gate
  if (gate.frame.width, gate.frame.height) != (mine.frame.width, mine.frame.height) { return none }
  if gate.pieces.size != mine.pieces.size { return none }
  for turn, piece in mine.pieces {
    if not request.may_reorder and gate.pieces[turn].wood != piece.wood { return none }
    if not gate.pieces.any(kept => keeps_half(piece, kept)) { return none }
  }

  changed = mine.frame.cells().filter(cell => {
    gate.wood_at(cell) != mine.wood_at(cell)
      or gate.frame.openings.has(cell) != mine.frame.openings.has(cell)
  })

  if changed.size > max_changes or changed.any(cell => request.sketch.pins.has(cell)) {
    return none
  }

  :forced(solution) = examine(gate, quick_limit).verdict else return none
  Offer { request, gate, changed, slides: solution.slides().size }
}

fn keeps_half(piece: Piece, kept: Piece) -> Bool {
  cells = piece.shape.cells
  kept.wood == piece.wood and 2 * cells.count(cell => kept.shape.cells.has(cell)) >= cells.size
}

pub fn Offer.order(self) -> List<Wood> { @gate.pieces.map(piece => piece.wood) }

pub fn Offer.is_reordered(self) -> Bool {
  @order() != @request.sketch.gate.pieces.map(piece => piece.wood)
}
