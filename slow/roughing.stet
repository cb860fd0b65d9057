// Makes the sort of gate that a maker might sketch, to try "Finish it for me" on.
import random
import /site/src/carving_rules { cut_frame }
import /site/src/gate { Gate, Piece, Side, Wood }
import /site/src/grid { Cell, touches }
import /site/src/shape { Shape }

// The pieces grow at random until 10 to 25% of the gate is left. The frame gets one or two
// openings, each of two to four cells, and the order is whatever it happens to be.
pub fn rough_gate(side: Side, piece_count: Int, seed: Int) -> Gate {
  var rng = random.stream(side * 10 + piece_count, seed)
  blank = Gate.blank(side, side)
  var gaps = blank.gaps()
  rng.shuffle(edit gaps)
  var blobs: List<List<Cell>> = List.filled_by(piece_count, i => [gaps[i]])
  gaps.remove_range(0, piece_count)
  spare = side * side * rng.between(10, 25) / 100
  while gaps.size > spare {
    edit blob = blobs[rng.below(piece_count)]
    at = rng.below(gaps.size)
    if blob.any(cell => touches(cell, gaps[at])) { blob.push(gaps.remove(at)) }
  }

  var openings = List<Cell>()
  for _ in 0..rng.between(1, 2) {
    length = rng.between(2, 4)
    from = rng.below(side - length + 1)
    (edge, is_level) = ([-1, Int(side)][rng.below(2)], rng.chance(0.5))
    for i in from..from + length {
      openings.push(if is_level { Cell { x: i, y: edge } } else { Cell { x: edge, y: i } })
    }
  }

  pieces = List.filled_by(piece_count, i => Piece {
    wood: Wood.all[i],
    shape: Shape.of(blobs[i]) else panic("it grew in one piece"),
  })

  cut_frame(Gate.of(blank.frame, pieces) else panic("no cell is used twice"), openings, true)
}
