// Why pieces that lie only where the maker put wood cover all of those cells: there are as many
// cells of wood as there ever were, and no two of them lie on the same one.
part of bench

spec fn carved_cells(gate: Gate) -> [(Int, Int)] {
  claim result.all_distinct(spot => spot)
  claim every spot in result { is_carved(gate, spot.0, spot.1) }
  claim every piece in gate.pieces {
    every cell in piece.shape.cells { result.has((cell.x, cell.y)) }
  }

  paper = range_list(0, max_side * max_side).map(at => (at % max_side, at / max_side))
  prove paper.all_distinct(spot => spot)
  prove every piece in gate.pieces {
    every cell in piece.shape.cells { paper[cell.y * max_side + cell.x] == (cell.x, cell.y) }
  }

  paper.filter(spot => is_carved(gate, spot.0, spot.1))
}

spec fn has_spot(piece: Piece, spot: (Int, Int)) -> Bool {
  any cell in piece.shape.cells { cell.x == spot.0 and cell.y == spot.1 }
}

// Where the wood that was carved at this cell is now.
spec fn moved(bench: Bench, spot: (Int, Int)) -> (Int, Int) {
  owner = bench.gate.pieces.find_where(piece => has_spot(piece, spot)) else return spot
  at = bench.layout[owner] else return spot
  (spot.0 + at.x, spot.1 + at.y)
}

proof fn nothing_is_bare(bench: Bench) {
  require every piece in 0..bench.layout.size { lies_on_wood(bench, piece) }
  claim every piece in bench.gate.pieces {
    every cell in piece.shape.cells { is_occupied(bench.gate, bench.layout, cell.x, cell.y) }
  }

  carved = carved_cells(bench.gate)

  // Each cell of wood lies on a carved cell.
  prove every spot in carved { carved.has(moved(bench, spot)) }

  // The cell that it lies on counts as occupied.
  prove every spot in carved {
    is_occupied(bench.gate, bench.layout, moved(bench, spot).0, moved(bench, spot).1)
  }

  // No two lie on the same one.
  prove every a in carved {
    every b in carved { a == b or moved(bench, a) != moved(bench, b) }
  }

  pigeonhole(carved, spot => moved(bench, spot), carved)

  // So none is left bare.
  prove every spot in carved { is_occupied(bench.gate, bench.layout, spot.0, spot.1) }
}
