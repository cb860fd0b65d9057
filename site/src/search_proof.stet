// Why a search that finishes has missed nothing. It only pushes one piece at a time, while a person
// can slide any group at once. But a group's slide can be made as a series of pushes, so it leads
// nowhere new.
part of search

spec fn has_grown(before: Seen, after: Seen) -> Bool {
  before.size <= after.size
    and (every i in 0..before.size { after.key_at(i) == before.key_at(i) })
    and every layout: Layout {
      if before.has(layout) { after.has(layout) }
    }
}

// The push has been made, and it kept to the order. Unless `allows_hooked`, it isn't followed up if
// it leaves a piece hooked.
spec fn is_tried(gate: Gate, seen: Seen, before: Layout, push: Push, allows_hooked: Bool) -> Bool {
  pushed(gate, before, push) returns _
    and if pushed(gate, before, push) is some(after) {
      not jumps_queue(before, after)
        and (seen.has(after)
          or not (allows_hooked or leaves_none_hooked(gate, before, push.way, after)))
    }
}

spec fn is_explored(gate: Gate, seen: Seen, layout: Layout, allows_hooked: Bool) -> Bool {
  every push: Push {
    if 0 <= push.piece < gate.pieces.size { is_tried(gate, seen, layout, push, allows_hooked) }
  }
}

spec fn is_finished(gate: Gate, seen: Seen) -> Bool {
  every layout: Layout {
    if seen.has(layout) { is_explored(gate, seen, layout, allows_hooked: true) }
  }
}

// This goes through the group's pieces in turn. Those before `done` are already where they belong.
proof fn slide_is_seen(
  gate: Gate,
  seen: Seen,
  before: Layout,
  way: Direction,
  after: Layout,
  done: Int,
) {
  require is_finished(gate, seen) and seen.has(before) and is_slide(gate, before, way, after)
  require is_possible(gate, before)
  require 0 <= done <= before.size and every i in 0..done { before[i] == after[i] }
  claim seen.has(after)
  decreases before.size - done

  if done == before.size {
    // Every piece is where it belongs, so this is the layout that was wanted.
    prove before == after
  } else if before[done] == after[done] {
    slide_is_seen(gate, seen, before, way, after, done + 1)
  } else {
    push = Push { piece: done, way }

    // The group's slide moves this piece, so a push on it can't have been refused.
    prove is_tried(gate, seen, before, push, allows_hooked: true)
      and is_push(gate, before, push, after)
    if pushed(gate, before, push) is some(middle) {
      // The search made this push, and what's left of the group is a smaller slide.
      rest_can_follow(gate, before, way, middle, after)
      slide_is_seen(gate, seen, middle, way, after, done + 1)
    }
  }
}

// If a group's slide freed a piece out of turn, then so would a push on that piece.
proof fn slide_is_in_turn(gate: Gate, seen: Seen, before: Layout, way: Direction, after: Layout) {
  require is_explored(gate, seen, before, allows_hooked: true)
    and is_slide(gate, before, way, after)
  claim not jumps_queue(before, after)

  prove every piece in 0..before.size {
    if before[piece] is not none and after[piece] is none {
      every early in 0..piece { before[early] is none }
    }
  } by {
    push = Push { piece, way }
    prove is_tried(gate, seen, before, push, allows_hooked: true)
      and is_push(gate, before, push, after)
  }
}

proof fn run_is_seen(gate: Gate, seen: Seen, run: List<Layout>, steps: Int) {
  require is_finished(gate, seen) and is_run(gate, run) and seen.has(run[0])
  require 0 <= steps < run.size and is_possible(gate, run[0])
  claim seen.has(run[steps]) and is_possible(gate, run[steps])
  claim steps == 0 or not jumps_queue(run[steps - 1], run[steps])
  decreases steps

  if steps > 0 {
    run_is_seen(gate, seen, run, steps - 1)
    (before, after) = (run[steps - 1], run[steps])
    prove every way: Direction {
      if is_slide(gate, before, way, after) {
        seen.has(after) and not jumps_queue(before, after) and is_possible(gate, after)
      }
    } by {
      slide_is_seen(gate, seen, before, way, after, 0)
      slide_is_in_turn(gate, seen, before, way, after)
    }
  }
}

proof fn nothing_is_missed(gate: Gate, seen: Seen, start: Layout, most_out: Int) {
  require start.size == gate.pieces.size and every place in start { place == Offset { x: 0, y: 0 } }
  require seen.has(start) and is_possible(gate, start)
  require every i in 0..seen.size { is_explored(gate, seen, seen.key_at(i), allows_hooked: true) }
  require every i in 0..seen.size { count_out(seen.key_at(i)) <= most_out }
  claim keeps_order(gate) and frees_at_most(gate, most_out)

  prove every run: List<Layout> {
    if is_run(gate, run) {
      every i in 0..run.size {
        seen.has(run[i]) and (i == 0 or not jumps_queue(run[i - 1], run[i]))
      }
    }
  } by {
    prove every i in 0..run.size {
      seen.has(run[i]) and (i == 0 or not jumps_queue(run[i - 1], run[i]))
    } by {
      run_is_seen(gate, seen, run, i)
    }
  }
}

proof fn reached_are_seen(gate: Gate, seen: Seen, layouts: List<Layout>, count: Int) {
  require is_finished(gate, seen) and are_reached(gate, layouts) and 1 <= count <= layouts.size
  require seen.has(layouts[0]) and is_possible(gate, layouts[0])
  claim every i in 0..count { seen.has(layouts[i]) and is_possible(gate, layouts[i]) }
  decreases count

  if count > 1 {
    reached_are_seen(gate, seen, layouts, count - 1)
    last = layouts[count - 1]
    prove every earlier: Int, way: Direction {
      if 0 <= earlier < count - 1 and is_slide(gate, layouts[earlier], way, last) {
        seen.has(last) and is_possible(gate, last)
      }
    } by {
      slide_is_seen(gate, seen, layouts[earlier], way, last, 0)
    }
  }
}

// Every layout that can be reached has been seen, so there can't be more of them than were seen.
proof fn nothing_is_uncounted(gate: Gate, seen: Seen) {
  require are_reached(gate, seen.keys()) and is_possible(gate, seen.key_at(0))
  require every i in 0..seen.size { is_explored(gate, seen, seen.key_at(i), allows_hooked: true) }
  claim not is_looser_than(gate, seen.size)

  prove every layouts: List<Layout> {
    if are_reached(gate, layouts) and layouts.all_distinct(layout => layout) {
      layouts.size <= seen.size
    }
  } by {
    reached_are_seen(gate, seen, layouts, layouts.size)
    pigeonhole(layouts, layout => layout, seen.keys())
  }
}

// A replay that leaves no piece hooked stays among the layouts that the second search saw.
proof fn replay_is_seen(seen: Seen, replay: Replay, steps: Int) {
  require every i in 0..seen.size {
    is_explored(replay.gate, seen, seen.key_at(i), allows_hooked: false)
  }

  require seen.has(replay.layouts[0]) and is_unhooked(replay, steps)
  claim seen.has(replay.layouts[steps])
  decreases steps

  if steps > 0 {
    replay_is_seen(seen, replay, steps - 1)
    prove is_tried(
      replay.gate,
      seen,
      replay.layouts[steps - 1],
      replay.pushes[steps - 1],
      allows_hooked: false,
    )
  }
}

proof fn no_more_slide_free(gate: Gate, seen: Seen, most_out: Int) {
  require are_reached(gate, seen.keys())
  require every i in 0..seen.size {
    is_explored(gate, seen, seen.key_at(i), allows_hooked: false)
  }

  require every i in 0..seen.size { count_out(seen.key_at(i)) <= most_out }
  claim unhooks_at_most(gate, most_out)

  prove every replay: Replay {
    if replay.gate == gate and is_unhooked(replay, replay.pushes.size) { seen.has(replay.end()) }
  } by {
    replay_is_seen(seen, replay, replay.pushes.size)
  }
}

// The replay's layouts are the run that `slides_apart` asks for.
proof fn is_solution(replay: Replay) {
  require keeps_order(replay.gate) and is_unhooked(replay, replay.pushes.size)
  require every place in replay.end() { place is none }
  claim slides_apart(replay.gate)
}
