import ./carving_rules
import ./drawn { corridor, drawn }
import ./gate { Side, Wood }
import ./grid { Cell }

fn reads_back(gate: Gate) -> Bool {
  notation.read(notation.write(gate)) == gate
    and gate_in(token_for(gate)) == if gate.pieces.size >= 2 { some(gate) } else { none }
}

// A row of each wood, in the opposite order to the list of woods, with every opening open.
fn striped(width: Side, height: Side) -> Gate {
  var gate = Gate.blank(width, height)
  for y in reverse 0..height {
    gate = carving_rules.carve(gate, gate.frame.cells().filter(cell => cell.y == y), Wood.all[y])
  }

  carving_rules.cut_frame(gate, gate.frame.cells(), true)
}

test "a gate of every size and every wood reads back, saved or from a link" {
  gate = striped(each(4..=8), each(4..=8))
  expect gate.pieces.size == gate.frame.height and reads_back(gate)
}

type Near = Int where -1 <= it <= 8

type Change =
  | cut(Near, Near, Wood?)
  | close(Near, Near)
  | resize(Side, Side)
  | reorder(Wood, Near)
  | remove(Wood)

// A gate that didn't read back would be replaced by the first pattern, and the maker's work lost.
test "a gate reads back after any changes" (width: Side, height: Side, changes: List<Change>) {
  var gate = striped(width, height)
  for change in changes {
    gate = match change {
      :cut(x, y, wood) => carving_rules.carve(gate, [Cell { x, y }], wood)
      :close(x, y) => carving_rules.cut_frame(gate, [Cell { x, y }], false)
      :resize(columns, rows) => carving_rules.resize(gate, columns, rows)
      :reorder(wood, turn) => carving_rules.reorder(gate, wood, turn)
      :remove(wood) => carving_rules.remove(gate, wood)
    } catch _ {
      continue
    }

    expect reads_back(gate)
  }
}

test "a link that's been sent keeps its meaning" {
  gate =
    gate_in("eHh4eHh4LXgwMGJhMC14MDAwMHgteDAwMDB4LXgwMDAweC14eHh4eHgtYWI") else panic("it's a link")
  expect gate == drawn("ab", corridor)
  expect notation.write(striped(4, 8))
    == "x0000x-0aaaa0-0bbbb0-0cccc0-0eeee0-0llll0-0oooo0-0pppp0-0wwww0-x0000x-wpolecba"
}

test "a link needs two pieces" {
  expect gate_in(token_for(drawn("a", corridor.replace("b", ".")))) is none
}

test "a damaged link is refused, or is the link of the gate that it gives" (at: u8, damage: Text) {
  token = token_for(drawn("ab", corridor))
  cut = Int(at) % token.size
  damaged = token[..cut] + damage + token[cut + 1..]
  if gate_in(damaged) is some(gate) { expect token_for(gate) == damaged }
}
