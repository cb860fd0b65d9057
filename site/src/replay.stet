// A run of moves from the assembled gate, which can only be made by really making them.
import ./gate { Gate }
import ./grid { Direction }
import ./physics { Layout, Offset, is_possible, is_run }
import ./sliding { Push, assembled, pushed }

pub type Replay {
  pub readonly gate: Gate,
  pub readonly pushes: List<Push>,
  // The layout before the first push, and then the one after each.
  pub readonly layouts: List<Layout>,
}
  claim @layouts.size == @pushes.size + 1
  claim every i, push in @pushes { pushed(@gate, @layouts[i], push) == @layouts[i + 1] }
  claim is_run(@gate, @layouts)
  claim every layout in @layouts { is_possible(@gate, layout) }

// Returns none if any of the pushes can't be made.
pub fn Replay.of(gate: Gate, pushes: [Push]) -> Replay? {
  claim if result is some(replay) { replay.gate == gate and replay.pushes == pushes }

  var layouts: List<Layout> = [assembled(gate)]
  for i, push in pushes { layouts.push(try pushed(gate, layouts[i], push)) }
  Replay { gate, pushes, layouts }
}

pub fn Replay.end(self) -> read Layout { @layouts[@pushes.size] }

// What a person would call one move: the same push, made once or more in a row.
pub data Slide {
  piece: Int,
  way: Direction,
  // The slide runs between the replay's layouts at these two positions.
  from: Int,
  to: Int,
  // The other pieces that it moves.
  shoved: List<Int>,
  // The pieces that come out, which may include the one that's pushed.
  freed: List<Int>,
}

pub fn Replay.slides(self) -> List<Slide> {
  var slides = List<Slide>(), from = 0
  for i, push in @pushes {
    if @pushes.get(i + 1) == push { continue }
    (before, after) = (@layouts[from], @layouts[i + 1])
    moved =
      List.filled_by(before.size, piece => piece).filter(piece => before[piece] != after[piece])
    slides.push(Slide {
      piece: push.piece,
      way: push.way,
      from,
      to: i + 1,
      shoved: moved.filter(piece => piece != push.piece),
      freed: moved.filter(piece => after[piece] is none),
    })

    from = i + 1
  }

  slides
}
