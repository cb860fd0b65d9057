// A bench, and a drawing of it that follows a push at a time. However quickly a piece is dragged,
// it's never seen to cut a corner.
import ./bench { Bench, follows, is_path, never_leaves_hooked }
import ./homing { Leg }
import ./physics { Offset }
import ./sliding { Push, home }

pub type Motion { pub readonly bench: Bench, pub readonly shown: Bench, backlog: List<Bench> }
  claim is_path(@shown, @backlog)
  claim @bench == (@backlog.last() else @shown)

pub fn Motion.new(bench: Bench) -> Motion { Motion { bench, shown: bench, backlog: [] } }

pub fn Motion.is_behind(self) -> Bool {
  claim result == (@backlog.size > 0) and (result or @shown == @bench)

  @backlog.size > 0
}

// Draws the next step.
pub fn Motion.advance(edit self) {
  require @is_behind()
  claim follows(old @shown, @shown) and @bench == old @bench
  claim [@shown] + @backlog == old @backlog

  @shown = @backlog.remove(0)
}

// Each of these three moves returns false if nothing moved.
pub fn Motion.push(edit self, push: Push) -> Bool {
  claim @shown == old @shown
  claim (old @bench).after(push) == if result { some(@bench) } else { none }

  next = @bench.after(push) else return false
  @take_steps([next])
}

pub fn Motion.pull(edit self, piece: Int, target: Offset) -> Bool {
  claim @shown == old @shown and @backlog == old @backlog + (old @bench).pull(piece, target)

  @take_steps(@bench.pull(piece, target))
}

pub fn Motion.slide_in(edit self, piece: Int, held: Offset) -> Bool {
  claim @shown == old @shown
  claim if (old @bench).entrance(piece, held) is some(way_in) {
    result and @backlog == old @backlog + way_in.steps
  } else {
    not result and identical(self, old self)
  }

  found = @bench.entrance(piece, held) else return false
  @take_steps(found.steps)
}

// Makes the route's slides as a person would. It panics if they end anywhere else than they should,
// or take a hooked piece out.
pub fn Motion.bring_home(edit self, piece: Int, route: [Leg]) {
  require 0 <= piece < @bench.layout.size
  claim @shown == old @shown and @bench.gate == old @bench.gate
  claim @bench.layout[piece] == home
  claim every other, place in old @bench.layout { other == piece or @bench.layout[other] == place }
  spec waiting = (old @backlog).size
  claim waiting <= @backlog.size and @backlog[..waiting] == old @backlog
  claim never_leaves_hooked(old @bench, @backlog[waiting..])

  var goal = copy @bench.layout, trial = Motion(@bench)
  goal[piece] = home
  for leg in route { trial.follow(leg) }
  if trial.bench.layout != goal { panic("the route doesn't bring just that piece home") }
  for i, step in trial.backlog {
    if step.has_left_hooked_since(if i == 0 { @bench } else { trial.backlog[i - 1] }) {
      panic("the route takes a hooked piece out")
    }
  }

  _ = @take_steps(trial.backlog)
}

fn Motion.follow(edit self, leg: Leg) {
  claim @shown == old @shown and @bench.gate == old @bench.gate

  // A piece from the heap goes first, since it may be hooked round one that moves with it.
  for turn, place in leg.layout {
    if @bench.layout[turn] is none and place is some(at) { _ = @slide_in(turn, at) }
  }

  // The leg's own piece is next. One that it shoves out might be hooked if it went by itself.
  for turn in [leg.piece] + List.filled_by(leg.layout.size, turn => turn) {
    if @bench.layout[turn] != leg.layout[turn] { _ = @push(Push { piece: turn, way: leg.way }) }
  }
}

fn Motion.take_steps(edit self, steps: [Bench]) -> Bool {
  proved require is_path(@bench, steps)

  @bench = steps.last() else return false
  @backlog.extend(steps)
  true
}
