// The gate that someone is working by hand, and the piece that they're carrying to it.
import ./bench { Bench }
import ./gate { Gate }
import ./grid { Direction, bounds_of }
import ./homing { Leg }
import ./motion { Motion }
import ./physics { Offset }
import ./sliding { Push }
import ./viewport { Point }

var motion = Motion(Bench.assembled(Gate.blank(4, 4)))

pub live bench = @motion.bench
pub live shown = @motion.shown

// This goes up at each fresh start, when the pieces should jump to their places and not glide.
pub var starts = 0

// A piece that's been picked up with a click or a key follows any pointer over the stage. One
// that's being dragged only follows the pointer that took it from the heap.
pub type Hold = picked_up | dragged(is_over_heap: Bool)

// A piece from the heap, which is in the air and touches nothing.
pub data Carried { piece: Int, at: Point, hold: Hold }

fn Carried.is_over_heap(self) -> Bool { @hold is :dragged(true) }

pub var carried: Carried? = none

pub live entrance = if @carried is some(held) and not held.is_over_heap() {
  @bench.entrance(held.piece, held.at.nearest_offset())
} else {
  none
}

// Why the last thing that was tried didn't happen.
var refusal: Text? = none

pub live remark: Text? = if @carried is none {
  @refusal
} else if @entrance is none {
  "Line it up with an opening that it fits through."
} else {
  "It will slide in as far as the outline."
}

// These two go with `.handling .plank` in styles/gate.css. There a piece glides a cell in 60 ms,
// and one that goes out then fades for 350 ms, which `fade_time` has to outlast.
const step_time = 60ms
const fade_time = 420ms

task catch_up {
  restart on @starts

  loop {
    await until @motion.is_behind()
    before = copy @shown.layout
    @motion.advance()
    await sleep(pause_after(before))
  }
}

// A piece that has just gone out, and is coming back, has to fade first. Otherwise it would be seen
// to jump to its way in.
fn pause_after(before: [Offset?]) -> Duration {
  for piece, place in before {
    has_left = place is not none and @shown.layout[piece] is none
    if has_left and @bench.layout[piece] is not none { return fade_time }
  }

  step_time
}

pub fn start(fresh: Bench) {
  @motion = Motion(fresh)
  (@carried, @refusal) = (none, none)
  @starts += 1
}

pub fn pull(piece: Int, target: Offset) {
  if @motion.pull(piece, target) { @refusal = none }
}

pub fn push(piece: Int, way: Direction) {
  if @motion.push(Push { piece, way }) {
    @refusal = none
  } else {
    @refusal = "{@bench.gate.pieces[piece].wood.label} won't go {way.name}."
  }
}

pub fn bring_home(piece: Int, route: [Leg]) {
  @motion.bring_home(piece, route)
  (@carried, @refusal) = (none, none)
}

// A refusal only shows while nothing is carried.
pub fn refuse(why: Str) { (@carried, @refusal) = (none, why) }

// Holds a piece with its middle over this point.
pub fn carry(piece: Int, middle: Point, hold: Hold = :picked_up) {
  bounds = bounds_of(@bench.gate.pieces[piece].shape.cells)
  carved_middle = Point {
    x: F64(bounds.left) + F64(bounds.width) / 2.0,
    y: F64(bounds.top) + F64(bounds.height) / 2.0,
  }

  @carried = Carried { piece, at: middle.minus(carved_middle), hold }
}

// Holds a piece over the middle of the gate, which gives nothing away about where it belongs.
pub fn pick_up(piece: Int) {
  carry(piece, Point {
    x: F64(@bench.gate.frame.width) / 2.0,
    y: F64(@bench.gate.frame.height) / 2.0,
  })

  if edit @carried is some(held) { held.at = Point.of(held.at.nearest_offset()) }
}

pub fn carry_further(way: Direction) {
  frame = copy @bench.gate.frame
  if edit @carried is some(held) {
    at = held.at.nearest_offset()
    held.at = Point.of(Offset {
      x: (at.x + way.dx).clamp(-frame.width - 1, frame.width + 1),
      y: (at.y + way.dy).clamp(-frame.height - 1, frame.height + 1),
    })
  }
}

pub fn put_back() { @carried = none }

pub fn let_go() {
  held = @carried else return
  if held.is_over_heap() { return put_back() }
  if @motion.slide_in(held.piece, held.at.nearest_offset()) {
    @refusal = none
  } else {
    @refusal = "{@bench.gate.pieces[held.piece].wood.label} can't be dropped in. It has to slide through an opening."
  }

  @carried = none
}
