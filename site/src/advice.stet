// What to tell someone who's working a gate by hand.
import ./bench { Bench }
import ./search { layouts_of }
import ./sliding { count_out, home }
import ./wording

// The stage outlines the home of `piece`. The page may offer to put it there.
pub data Advice { piece: Int, text: Text, can_put: Bool = false }

// A hint for rebuilding a sound gate, which goes together in its order reversed. Returns none if
// every piece is home. It searches the whole gate, so the page runs it in a worker.
pub fn advise(bench: Bench) -> Advice? {
  names = bench.gate.pieces.map(piece => piece.wood.label)
  due = bench.layout.find_last_where(place => place is none)
  if due is some(next)
      and bench.layout[..next].find_where(place => place is not none) is some(early) {
    return Advice {
      piece: next,
      text: "{names[early]} went in too soon. Slide it out again, since {names[next]} has to go in before it.",
    }
  }

  if stranded_piece(bench) is some(stranded) {
    return Advice { piece: stranded, text: way_out_of_dead_end(bench, stranded) }
  }

  if due is some(next) {
    return Advice {
      piece: next,
      text: "{names[next]} goes in next, and ends up in the outline. It may have to wait elsewhere first.",
      can_put: true,
    }
  }

  astray = try bench.layout.find_last_where(place => place != home)
  Advice {
    piece: astray,
    text: "{names[astray]} belongs in the outline. Others may have to step aside.",
    can_put: true,
  }
}

// The piece that has to come out may be home itself, and be locking out one that went in before it.
fn way_out_of_dead_end(bench: Bench, stranded: Int) -> Text {
  pieces = bench.gate.pieces
  astray = List
    .filled_by(pieces.size, turn => turn)
    .filter(turn => turn > stranded and bench.layout[turn] != home)
    .sorted_by(turn => pieces[turn].wood.label)
  ending = if astray.is_empty() {
    ""
  } else {
    ", and then bring {wording.names(bench.gate, astray)} home"
  }

  "The pieces can't all get home from here. Slide {pieces[stranded].wood.label} out again, with any piece that's in its way{ending}."
}

// Slides can be undone, so a gate can be finished from just the layouts that it can be taken apart
// to. This takes pieces out in the maker's order until it has one of those, and gives the last.
fn stranded_piece(bench: Bench) -> Int? {
  hopeful = layouts_of(bench.gate) else panic("hints are only given for a sound gate")
  var rest = copy bench.layout, stranded: Int? = none
  while not hopeful.has(rest) {
    piece = rest.find_where(place => place is not none) else panic("a sound gate comes apart")
    rest[piece] = none
    stranded = piece
  }

  stranded
}

pub fn rebuilding_progress(bench: Bench) -> Text {
  (left, all) = (count_out(bench.layout), bench.layout.size)
  if left == all {
    return "Drag a piece from the heap, and line it up with an opening."
  }

  if left > 0 {
    return "{all - left} of {all} in. Drag a piece in the gate to slide it."
  }

  if bench.is_whole() { return "All {all} are home." }
  "All {all} are in. Slide them home, until only the flowers show."
}

pub fn dismantling_progress(bench: Bench) -> Text {
  pieces = bench.gate.pieces
  due = bench.layout.find_where(place => place is not none) else return "The frame is empty."
  if bench.layout.find_last_where(place => place is none) is some(early) and early > due {
    return "{pieces[early].wood.label} is out, and {pieces[due].wood.label} is still in."
  }

  "Drag a piece to slide it. By your order, {pieces[due].wood.label} leaves next."
}
