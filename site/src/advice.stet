// What to tell someone who's working a gate by hand.
import ./bench { Bench }
import ./sliding { count_out, home }

// The stage outlines the home of `piece`.
pub data Advice { piece: Int, text: Text }

// A hint for rebuilding a sound gate, which goes together in its order reversed. Returns none if
// every piece is home.
pub fn advise(bench: Bench) -> Advice? {
  names = bench.gate.pieces.map(piece => piece.wood.label)
  next = bench.layout.find_last_where(place => place is none) else {
    astray = try bench.layout.find_last_where(place => place != home)
    return Advice {
      piece: astray,
      text: "{names[astray]} belongs in the outline. Others may have to step aside.",
    }
  }

  text = if bench.layout[..next].find_where(place => place is not none) is some(early) {
    "{names[early]} went in too soon. Slide it out again, since {names[next]} has to go in before it."
  } else {
    "{names[next]} goes in next, and ends up in the outline. It may have to wait elsewhere first."
  }

  Advice { piece: next, text }
}

pub fn rebuilding_progress(bench: Bench) -> Text {
  (left, all) = (count_out(bench.layout), bench.layout.size)
  if left == all {
    return "Drag a piece from the heap, and line it up with an opening."
  }

  if left > 0 {
    return "{all - left} of {all} in. Drag a piece in the gate to slide it."
  }

  if bench.is_whole() { return "All {all} are home." }
  "All {all} are in. Slide them home, until only the flowers show."
}

pub fn dismantling_progress(bench: Bench) -> Text {
  pieces = bench.gate.pieces
  due = bench.layout.find_where(place => place is not none) else return "The frame is empty."
  if bench.layout.find_last_where(place => place is none) is some(early) and early > due {
    return "{pieces[early].wood.label} is out, and {pieces[due].wood.label} is still in."
  }

  "Drag a piece to slide it. By your order, {pieces[due].wood.label} leaves next."
}
