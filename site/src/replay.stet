// A run of moves from the assembled gate, which can only be made by really making them.
import ./freeing { leaves_hooked }
import ./gate { Gate }
import ./grid { Direction }
import ./physics { Layout, Offset, are_held, is_possible, is_run, leaves_none_hooked }
import ./sliding { Push, assembled, count_out, pushed, shifted }

pub type Replay {
  pub readonly gate: Gate,
  pub readonly pushes: List<Push>,
  // The layout before the first push, and then the one after each.
  pub readonly layouts: List<Layout>,
}
  claim @layouts.size == @pushes.size + 1
  claim every i, push in @pushes { pushed(@gate, @layouts[i], push) == @layouts[i + 1] }
  claim is_run(@gate, @layouts)
  // A piece that's out stays out.
  claim every later in 0..@layouts.size {
    every earlier in 0..later {
      every piece in 0..@gate.pieces.size {
        @layouts[earlier][piece] is not none or @layouts[later][piece] is none
      }
    }
  }
  claim every layout in @layouts { is_possible(@gate, layout) and are_held(@gate, layout) }

// Returns none if any of the pushes can't be made.
pub fn Replay.of(gate: Gate, pushes: [Push]) -> Replay? {
  claim if result is some(replay) { replay.gate == gate and replay.pushes == pushes }

  var layouts: List<Layout> = [assembled(gate)]
  for i, push in pushes { layouts.push(try pushed(gate, layouts[i], push)) }
  Replay { gate, pushes, layouts }
}

pub fn Replay.end(self) -> read Layout { @layouts[@pushes.size] }

// Whether every piece that comes out in this many pushes slides free.
pub spec fn is_unhooked(replay: Replay, pushes: Int) -> Bool {
  0 <= pushes <= replay.pushes.size and every i in 0..pushes {
    leaves_none_hooked(replay.gate, replay.layouts[i], replay.pushes[i].way, replay.layouts[i + 1])
  }
}

// The first push that leaves a piece clear of the frame, but still hooked.
pub fn Replay.first_hooked_push(self) -> Int? {
  claim is_unhooked(self, result else @pushes.size)
  claim if result is some(hooked) { hooked < @pushes.size and not is_unhooked(self, hooked + 1) }

  for i, push in @pushes {
    if leaves_hooked(@gate, @layouts[i], push.way, @layouts[i + 1]) { return i }
  }

  none
}

// Where to draw a piece after this many pushes. One that's out stays where it cleared the frame.
pub fn Replay.place_of(self, piece: Int, step: Int) -> Offset {
  require 0 <= piece < @gate.pieces.size and 0 <= step < @layouts.size
  claim if @layouts[step][piece] is some(at) { result == at }
  claim every i in 0..step {
    if @layouts[i][piece] is some(at) and @layouts[i + 1][piece] is none {
      result.x == at.x + @pushes[i].way.dx and result.y == at.y + @pushes[i].way.dy
    }
  }

  if @layouts[step][piece] is some(at) { return at }
  last_in =
    @layouts.find_last_where(layout => layout[piece] is not none) else panic("it began inside")
  shifted(@place_of(piece, last_in), @pushes[last_in].way)
}

// What a person would call one move: the same push, made once or more in a row. It ends
// when a piece comes out.
pub data Slide {
  piece: Int,
  way: Direction,
  // The slide runs between the replay's layouts at these two positions.
  from: Int,
  to: Int,
  // The other pieces that it moves.
  shoved: List<Int>,
  // The pieces that come out, which may include the one that's pushed.
  freed: List<Int>,
}

pub fn Replay.slides(self) -> List<Slide> {
  var slides = List<Slide>(), from = 0
  for i, push in @pushes {
    (before, after) = (@layouts[from], @layouts[i + 1])
    if @pushes.get(i + 1) == push and count_out(after) == count_out(before) { continue }
    moved =
      List.filled_by(before.size, piece => piece).filter(piece => before[piece] != after[piece])
    slides.push(Slide {
      piece: push.piece,
      way: push.way,
      from,
      to: i + 1,
      shoved: moved.filter(piece => piece != push.piece),
      freed: moved.filter(piece => after[piece] is none),
    })

    from = i + 1
  }

  slides
}
