// A slow model of all that a friend can do with their own hands.
import ./bench { Bench }
import ./gate { Gate }
import ./grid { Direction }
import ./physics { Layout, Offset }
import ./sliding { Push, assembled }

// Every push, and every first step in.
fn moves_from(bench: Bench) -> List<Bench> {
  var moves = List<Bench>()
  (width, height) = (Int(bench.gate.frame.width), Int(bench.gate.frame.height))
  for piece, place in bench.layout {
    moves.extend(Direction.all.filter_map(way => bench.after(Push { piece, way })))
    if place is not none { continue }
    for y in -height..=height {
      for x in -width..=width {
        if bench.entrance(piece, Offset { x, y }) is some(found) { moves.push(found.steps[1]) }
      }
    }
  }

  moves
}

// Each bench that a friend can get to from the heap, and whether they can bring every piece home
// from there without taking one out. This goes by their own moves, and doesn't use the search.
pub fn every_try(gate: Gate) -> List<(Bench, Bool)> {
  var waiting: List<Bench> = [Bench.heaped(gate)], tries = Map<Layout, Bench>()
  var leading_to = Map<Layout, List<Layout>>()
  while waiting.pop() is some(bench) {
    if tries.has(bench.layout) { continue }
    tries[bench.layout] = bench
    for next in moves_from(bench) {
      stays_in = List.filled_by(
        gate.pieces.size,
        piece => bench.layout[piece] is none or next.layout[piece] is not none,
      )
      if not stays_in.has(false) { leading_to.get_or_insert(next.layout, []).push(bench.layout) }
      waiting.push(next)
    }
  }

  var unchecked: List<Layout> = [assembled(gate)], hopeful = Set<Layout>()
  while unchecked.pop() is some(layout) {
    if hopeful.add(layout) and leading_to.get(layout) is some(earlier) { unchecked.extend(earlier) }
  }

  tries.values().map(bench => (bench, hopeful.has(bench.layout)))
}
