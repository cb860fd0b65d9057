import ./drawn { corridor, drawn, knot }
import ./gate { Gate }
import ./grid { Direction }
import ./physics { Layout, Offset }
import ./sliding { Push, assembled }

// Hints are never given for a gate with a shortcut, so this one has no way out.
const closed = corridor.replace("ba.", "ba#")

test "with every piece in, the hint is for one that isn't home" {
  whole = Bench.assembled(drawn("ab", closed))
  expect advise(whole) is none
  astray = whole.after(Push { piece: 0, way: :down }) else panic("Ash has room")
  expect advise(astray)
    == Advice { piece: 0, text: "Ash belongs in the outline. Others may have to step aside." }
}

expect dismantling_progress(Bench.heaped(drawn("ab", corridor))) == "The frame is empty."

test "with several pieces astray, the hint is for the one that went in first" {
  shoved = Bench.assembled(drawn("ab", closed)).after(Push { piece: 0, way: :left })
    else panic("there's room")
  expect advise(shoved)?.piece == 1
}

// Every push, and every first step in, on a gate of 4 by 4.
fn moves_from(bench: Bench) -> List<Bench> {
  var moves = List<Bench>()
  for piece, place in bench.layout {
    moves.extend(Direction.all.filter_map(way => bench.after(Push { piece, way })))
    if place is not none { continue }
    for spot in 0..81 {
      if bench.entrance(piece, Offset { x: spot % 9 - 4, y: spot / 9 - 4 }) is some(found) {
        moves.push(found.steps[1])
      }
    }
  }

  moves
}

// Each bench that a friend can get to from the heap, and whether they can bring every piece home
// from there without taking one out. This goes by their own moves, and doesn't use the search.
fn every_try(gate: Gate) -> List<(Bench, Bool)> {
  var waiting: List<Bench> = [Bench.heaped(gate)], tries = Map<Layout, Bench>()
  var leading_to = Map<Layout, List<Layout>>()
  while waiting.pop() is some(bench) {
    if tries.has(bench.layout) { continue }
    tries[bench.layout] = bench
    for next in moves_from(bench) {
      stays_in = List.filled_by(
        gate.pieces.size,
        piece => bench.layout[piece] is none or next.layout[piece] is not none,
      )
      if not stays_in.has(false) { leading_to.get_or_insert(next.layout, []).push(bench.layout) }
      waiting.push(next)
    }
  }

  var unchecked: List<Layout> = [assembled(gate)], hopeful = Set<Layout>()
  while unchecked.pop() is some(layout) {
    if hopeful.add(layout) and leading_to.get(layout) is some(earlier) { unchecked.extend(earlier) }
  }

  tries.values().map(bench => (bench, hopeful.has(bench.layout)))
}

test "wherever a friend has got to, they're told to take a piece out just when they have to" {
  set_time_limit(2m)
  tries = every_try(drawn("cba", knot))
  expect tries.any(attempt => attempt.1) and tries.any(attempt => not attempt.1)
  for (bench, can_finish) in tries {
    advice = advise(bench) else {
      expect bench.is_whole()
      continue
    }

    expect advice.text.contains("Slide it out") == not can_finish
  }
}
