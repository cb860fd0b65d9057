// Tries every way of sliding a gate's pieces, to see whether they can leave out of turn.
import ./gate { Gate }
import ./grid { Direction }
import ./physics { Layout, Offset }
import ./replay { Replay }
import ./sliding { Push, assembled, pushed }

pub type Verdict =
  // The replay takes the gate apart, and there's no other order that it comes apart in.
  | forced(Replay)
  // The replay's last push frees a piece ahead of its turn.
  | shortcut(Replay)
  // Nothing leaves out of turn, but no moves free more pieces than the replay does.
  | stuck(Replay)
  // The search reached its limit, so nothing is known.
  | unfinished

pub data Finding { verdict: Verdict, positions: Int }

// The slide by which the search first came to a layout, from the one at position `parent`.
data Arrival { parent: Int, push: Push, cells: Int }

// The first piece that leaves while an earlier one was still in. Leaving together counts.
pub fn queue_jumper(before: [Offset?], after: [Offset?]) -> Int? {
  require before.size == after.size

  var is_earlier_in = false
  for piece, place in before {
    if place is none { continue }
    if is_earlier_in and after[piece] is none { return piece }
    is_earlier_in = true
  }

  none
}

pub fn count_out(layout: [Offset?]) -> Int { layout.count(place => place is none) }

// Searches breadth first by whole slides, so that a replay has as few as there can be. It gives up
// on finding more than `limit` layouts.
pub fn examine(gate: Gate, limit: Int) -> Finding {
  pushes = all_pushes(gate)
  var seen = Map<Layout, Arrival?>(), next = 0, furthest = 0
  seen[assembled(gate)] = none
  while next < seen.size {
    if seen.size > limit { return Finding { verdict: :unfinished, positions: limit } }
    start = copy seen.key_at(next)
    if count_out(start) > count_out(seen.key_at(furthest)) { furthest = next }
    for push in pushes {
      if follow(gate, edit seen, next, push) is some(last) {
        return Finding { verdict: :shortcut(trace_back(gate, seen, last)), positions: seen.size }
      }
    }

    next += 1
  }

  replay = trace_back(gate, seen, seen.value_at(furthest))
  is_empty = count_out(replay.end()) == gate.pieces.size
  Finding { verdict: if is_empty { :forced(replay) } else { :stuck(replay) }, positions: seen.size }
}

fn all_pushes(gate: Gate) -> List<Push> {
  var pushes = List<Push>()
  for piece in 0..gate.pieces.size {
    for way in Direction.all { pushes.push(Push { piece, way }) }
  }

  pushes
}

// Repeats a push as far as it goes, and notes each layout on the way. Returns the slide that frees
// a piece out of turn, if it comes to one.
fn follow(gate: Gate, edit seen: Map<Layout, Arrival?>, parent: Int, push: Push) -> Arrival? {
  var layout = copy seen.key_at(parent), cells = 0
  while pushed(gate, layout, push) is some(after) {
    cells += 1
    arrival = Arrival { parent, push, cells }
    if queue_jumper(layout, after) is not none { return arrival }
    if not seen.has(after) { seen[after] = arrival }
    layout = after
  }

  none
}

fn trace_back(gate: Gate, seen: Map<Layout, Arrival?>, last: Arrival?) -> Replay {
  var pushes = List<Push>(), link = last
  while link is some(arrival) {
    pushes.grow_by(arrival.cells, arrival.push)
    link = seen.value_at(arrival.parent)
  }

  Replay.of(gate, pushes.reversed()) else panic("the search has made these moves already")
}
