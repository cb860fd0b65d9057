// Tries every way of sliding a gate's pieces, to see whether they can leave out of turn.
import ./freeing { leaves_hooked }
import ./gate { Gate }
import ./grid { Direction }
import ./physics {
  Layout, Offset, are_reached, comes_apart, frees_at_most, is_looser_than, is_possible, is_run,
  is_slide, jumps_queue, keeps_order, leaves_none_hooked, rest_can_follow, slides_apart,
}
import ./replay { Replay, is_unhooked }
import ./sliding { Push, assembled, count_out, is_push, pushed }

part search_proof

// The most layouts that a search looks at. The quick one takes a fraction of a second.
pub const quick_limit = 20_000
pub const deep_limit = 300_000

pub type Verdict =
  // The replay slides the gate apart, and there's no other order that it comes apart in.
  | forced(Replay)
  // It comes apart in order, but the replay's last piece out is still hooked when it comes clear.
  | hooked(Replay)
  // The replay's last push frees a piece ahead of its turn.
  | shortcut(Replay)
  // Nothing leaves out of turn, but no moves free more pieces than the replay does.
  | stuck(Replay)
  // The search reached its limit, so nothing is known.
  | unfinished

pub fn Verdict.replay(self) -> Replay? {
  match self {
    :forced(replay) | :hooked(replay) | :shortcut(replay) | :stuck(replay) => replay
    :unfinished => none
  }
}

// The turn of the first piece that can never slide free, in a gate that fails only that.
pub fn Verdict.hooked_piece(self) -> Int? {
  if self is :hooked(replay) { count_out(replay.end()) - 1 } else { none }
}

pub data Finding { verdict: Verdict, positions: Int }

// The slide by which the search first came to a layout, from the one at position `parent`.
data Arrival { parent: Int, push: Push, cells: Int }

// Each layout that has been found, in the order found, which makes it the search's queue too.
type Seen = Map<Layout, Arrival?>

// The first piece that leaves while an earlier one was still in. Leaving together counts.
pub fn queue_jumper(before: [Offset?], after: [Offset?]) -> Int? {
  require before.size == after.size
  claim (result is not none) == jumps_queue(before, after)

  var is_earlier_in = false
  for piece, place in before {
    if place is none { continue }
    if is_earlier_in and after[piece] is none { return piece }
    is_earlier_in = true
  }

  none
}

// Searches breadth first by whole slides, so that a replay has as few as there can be. It gives up
// on finding more than `limit` layouts.
pub fn examine(gate: Gate, limit: Int) -> Finding {
  claim if result.verdict is :forced(replay) {
    keeps_order(gate)
      and result.positions <= limit
      and replay.gate == gate
      and every place in replay.end() { place is none }
  }

  claim if result.verdict is :forced(replay) {
    slides_apart(gate) and is_unhooked(replay, replay.pushes.size)
  }

  claim if result.verdict is :hooked(replay) {
    keeps_order(gate) and comes_apart(gate) and replay.gate == gate and ends_hooked(replay)
  }

  claim if result.verdict is :shortcut(replay) {
    replay.gate == gate
      and replay.pushes.size > 0
      and jumps_queue(replay.layouts[replay.pushes.size - 1], replay.end())
  }

  claim if result.verdict is :stuck(replay) {
    keeps_order(gate)
      and replay.gate == gate
      and replay.end().any(place => place is not none)
      and frees_at_most(gate, count_out(replay.end()))
  }

  // The count of positions is the search's own word, so this holds it to the gate's real layouts.
  claim if result.verdict is :forced(_) | :hooked(_) | :stuck(_) {
    result.positions <= limit
      and is_looser_than(gate, result.positions - 1)
      and not is_looser_than(gate, result.positions)
  }

  // It only gives up on a gate that really has too many layouts.
  claim if result.verdict is :unfinished {
    is_looser_than(gate, limit) and result.positions == limit
  }

  var seen = Seen(), next = 0, furthest = 0
  start = assembled(gate)
  seen[start] = none
  while next < seen.size {
    invariant next == 0 or next < seen.size or seen.size <= limit
    invariant every i in 0..next { is_explored(gate, seen, seen.key_at(i), allows_hooked: true) }
    invariant every i in 0..next {
      count_out(seen.key_at(i)) <= count_out(seen.key_at(furthest))
    }

    if seen.size > limit { return Finding { verdict: :unfinished, positions: limit } }
    if count_out(seen.key_at(next)) > count_out(seen.key_at(furthest)) { furthest = next }
    if explore(gate, edit seen, next, allows_hooked: true) is some(last) {
      replay = trace_back(gate, seen, last)
      if not ends_out_of_turn(replay) { panic("the replay doesn't show the shortcut") }
      return Finding { verdict: :shortcut(replay), positions: seen.size }
    }

    next += 1
  }

  replay = trace_back(gate, seen, seen.value_at(furthest))
  if replay.end() != seen.key_at(furthest) { panic("the replay ends in the wrong place") }
  proof nothing_is_missed(gate, seen, start, count_out(replay.end()))
  proof nothing_is_uncounted(gate, seen)
  is_empty = replay.end().all(place => place is none)
  Finding {
    verdict: if is_empty { examine_hooks(replay) } else { :stuck(replay) },
    positions: seen.size,
  }
}

// For a gate that comes apart in order. If its quickest solution leaves a piece hooked, this
// searches again without the slides that do that, and so meets no layout that wasn't counted.
fn examine_hooks(quickest: Replay) -> Verdict {
  proved require keeps_order(quickest.gate) and every place in quickest.end() { place is none }
  claim match result {
    :forced(replay) => replay.gate == quickest.gate
      and slides_apart(replay.gate)
      and is_unhooked(replay, replay.pushes.size)
      and every place in replay.end() { place is none }
    :hooked(replay) =>
      replay.gate == quickest.gate and comes_apart(replay.gate) and ends_hooked(replay)
    else => false
  }

  if quickest.first_hooked_push() is none {
    // No piece is left hooked and the order is kept, so this replay already slides the gate apart.
    proof is_solution(quickest)
    return :forced(quickest)
  }

  gate = quickest.gate
  var seen = Seen(), next = 0, furthest = 0
  seen[assembled(gate)] = none
  while next < seen.size {
    invariant every i in 0..next {
      is_explored(gate, seen, seen.key_at(i), allows_hooked: false)
    }

    invariant every i in 0..next {
      count_out(seen.key_at(i)) <= count_out(seen.key_at(furthest))
    }

    if count_out(seen.key_at(next)) > count_out(seen.key_at(furthest)) { furthest = next }
    if explore(gate, edit seen, next, allows_hooked: false) is not none {
      panic("it has no shortcut")
    }

    next += 1
  }

  freed = count_out(seen.key_at(furthest))
  if freed == gate.pieces.size {
    solution = trace_back(gate, seen, seen.value_at(furthest))
    if solution.first_hooked_push() is not none or solution.end().any(place => place is not none) {
      panic("the replay doesn't slide the gate apart")
    }

    // The order is kept, so this replay takes the pieces out one at a time.
    proof is_solution(solution)
    return :forced(solution)
  }

  proof no_more_slide_free(gate, seen, freed)
  replay = trace_back(gate, seen, first_hooked_slide(gate, seen, freed))
  last = replay.pushes.size - 1
  if replay.first_hooked_push() != last or count_out(replay.layouts[last]) != freed {
    panic("the replay doesn't show the hook")
  }

  :hooked(replay)
}

// The first slide that takes one more piece clear, after `freed` have slid free and no more can.
// There is one, since the pieces that are left can be slid home again however those got out.
fn first_hooked_slide(gate: Gate, seen: Seen, freed: Int) -> Arrival? {
  proved require are_reached(gate, seen.keys())

  var wider = copy seen
  for parent in 0..seen.size {
    if count_out(seen.key_at(parent)) < freed { continue }
    _ = explore(gate, edit wider, parent, allows_hooked: true)
    if wider.size > seen.size { return wider.value_at(seen.size) }
  }

  panic("the gate comes apart")
}

// The pieces slide free until the last push, whose piece is hooked, and no replay gets further.
spec fn ends_hooked(replay: Replay) -> Bool {
  last = replay.pushes.size - 1
  is_unhooked(replay, last)
    and not is_unhooked(replay, last + 1)
    and unhooks_at_most(replay.gate, count_out(replay.layouts[last]))
}

// Unless a piece is left hooked, no pushes take more than this many pieces out.
spec fn unhooks_at_most(gate: Gate, most: Int) -> Bool {
  every replay: Replay {
    if replay.gate == gate and is_unhooked(replay, replay.pushes.size) {
      count_out(replay.end()) <= most
    }
  }
}

// Every layout that slides can reach from the assembled gate, or none if it meets a shortcut. This
// has no limit, so it's for a gate that `examine` has already got to the end of.
pub fn layouts_of(gate: Gate) -> List<Layout>? {
  claim if result is some(layouts) { are_reached(gate, layouts) }
  claim if result is some(layouts) {
    every run: List<Layout> {
      if is_run(gate, run) { layouts.has(run[run.size - 1]) }
    }
  }

  var seen = Seen(), next = 0
  seen[assembled(gate)] = none
  while next < seen.size {
    invariant every i in 0..next { is_explored(gate, seen, seen.key_at(i), allows_hooked: true) }

    if explore(gate, edit seen, next, allows_hooked: true) is not none { return none }
    next += 1
  }

  prove every run: List<Layout> {
    if is_run(gate, run) { seen.has(run[run.size - 1]) }
  } by {
    run_is_seen(gate, seen, run, run.size - 1)
  }

  seen.keys()
}

fn ends_out_of_turn(replay: Replay) -> Bool {
  replay.pushes.size > 0
    and queue_jumper(replay.layouts[replay.pushes.size - 1], replay.end()) is not none
}

// Makes every slide from the layout at position `parent`, and notes where each leads. Returns one
// that frees a piece out of turn, if there is one. Unless `allows_hooked`, a slide stops short of
// leaving a piece hooked.
fn explore(gate: Gate, edit seen: Seen, parent: Int, allows_hooked: Bool) -> Arrival? {
  proved require 0 <= parent < seen.size and are_reached(gate, seen.keys())
  claim has_grown(old seen, seen) and are_reached(gate, seen.keys())
  claim if result is none { is_explored(gate, seen, seen.key_at(parent), allows_hooked) }

  for piece in 0..gate.pieces.size {
    invariant has_grown(old seen, seen)

    for at, way in Direction.all {
      invariant every push: Push {
        if 0 <= push.piece < piece or (push.piece == piece and Int(push.way) < at) {
          is_tried(gate, seen, seen.key_at(parent), push, allows_hooked)
        }
      }

      if follow(gate, edit seen, parent, Push { piece, way }, allows_hooked) is some(last) {
        return last
      }
    }
  }

  none
}

// Repeats one push until it's stopped, or a piece comes out.
fn follow(gate: Gate, edit seen: Seen, parent: Int, push: Push, allows_hooked: Bool) -> Arrival? {
  proved require 0 <= parent < seen.size and are_reached(gate, seen.keys())
  claim has_grown(old seen, seen) and are_reached(gate, seen.keys())
  claim if result is none {
    is_tried(gate, seen, seen.key_at(parent), push, allows_hooked)
  }

  var layout = copy seen.key_at(parent), cells = 0
  while pushed(gate, layout, push) is some(after) {
    invariant has_grown(old seen, seen)
    invariant seen.has(layout) and are_reached(gate, seen.keys())
    invariant identical(layout, seen.key_at(parent))
      or is_tried(gate, seen, seen.key_at(parent), push, allows_hooked)

    cells += 1
    arrival = Arrival { parent, push, cells }
    if queue_jumper(layout, after) is not none { return arrival }
    if not seen.has(after) {
      if not allows_hooked and leaves_hooked(gate, layout, push.way, after) { break }
      seen[after] = arrival
      prove are_reached(gate, seen.keys())
    }

    if count_out(after) > count_out(layout) { break }
    layout = after
  }

  none
}

fn trace_back(gate: Gate, seen: Seen, last: Arrival?) -> Replay {
  var pushes = List<Push>(), link = last
  while link is some(arrival) {
    pushes.grow_by(arrival.cells, arrival.push)
    link = seen.value_at(arrival.parent)
  }

  Replay.of(gate, pushes.reversed()) else panic("the search has made these moves already")
}
