// Looks for a change to one cell that makes a gate sound.
import ./carving_rules { keeps_turns }
import ./gate { Gate, differ_only_at }
import ./grid { Cell, Direction }
import ./physics { keeps_order, slides_apart }
import ./search { examine }

// There are some hundreds of changes to try, so each gets a short search.
pub const limit_for_each = 4000

pub data Fix { cell: Cell, gate: Gate, slides: Int }

// Those that make the longest puzzles come first.
pub fn find_fixes(gate: Gate, pins: [Cell] = []) -> List<Fix> {
  claim every fix in result { keeps_order(fix.gate) and slides_apart(fix.gate) }
  claim every fix in result { is_small_change(gate, fix.gate, fix.cell) }
  claim every fix in result { not pins.has(fix.cell) }

  var fixes = List<Fix>()
  for cell in gate.frame.cells() {
    if pins.has(cell) { continue }
    for changed in changes_at(gate, cell) {
      if examine(changed, limit_for_each).verdict is :forced(replay) {
        fixes.push(Fix { cell, gate: changed, slides: replay.slides().size })
      }
    }
  }

  fixes.sorted_by(fix => -fix.slides)
}

// Only this cell is different, and there are as many pieces, in the same order.
spec fn is_small_change(before: Gate, after: Gate, cell: Cell) -> Bool {
  differ_only_at(before, after, [cell])
    and after.pieces.size == before.pieces.size
    and keeps_turns(before.pieces, after.pieces)
}

// A cell of the frame can be opened or closed, and one inside can be emptied or given to a
// neighbor.
fn changes_at(gate: Gate, cell: Cell) -> List<Gate> {
  claim every changed in result { is_small_change(gate, changed, cell) }

  if gate.frame.can_open(cell) {
    return [carving_rules.cut_frame(gate, [cell], gate.frame.is_solid(cell.x, cell.y))]
  }

  var changes = List<Gate>(), woods = Set.of(Direction.all.map(way => gate.wood_at(cell.next(way))))
  woods.add(none)
  for wood in woods {
    changed = carving_rules.carve(gate, [cell], wood) catch _ { continue }
    if changed != gate and changed.pieces.size == gate.pieces.size { changes.push(changed) }
  }

  changes
}
