// A hint for someone who's rebuilding a sound gate, which goes together in its order reversed.
import ./bench { Bench }
import ./sliding { home }

// The stage outlines the home of `piece`.
pub data Advice { piece: Int, text: Text }

// Returns none if every piece is home.
pub fn advise(bench: Bench) -> Advice? {
  names = bench.gate.pieces.map(piece => piece.wood.label)
  next = bench.layout.find_last_where(place => place is none) else {
    astray = try bench.layout.find_last_where(place => place != home)
    return Advice {
      piece: astray,
      text: "{names[astray]} belongs in the outline. Others may have to step aside.",
    }
  }

  text = if bench.layout[..next].find_where(place => place is not none) is some(early) {
    "{names[early]} went in too soon. Slide it out again, since {names[next]} has to go in before it."
  } else {
    "{names[next]} goes in next, and ends up in the outline. It may have to wait elsewhere first."
  }

  Advice { piece: next, text }
}
