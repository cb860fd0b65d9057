import ./drawn { corridor, drawn }
import ./sliding { Push }

test "with every piece in, the hint is for one that isn't home" {
  whole = Bench.assembled(drawn("ab", corridor))
  expect advise(whole) is none
  astray = whole.after(Push { piece: 0, way: :down }) else panic("Ash has room")
  expect advise(astray)
    == Advice { piece: 0, text: "Ash belongs in the outline. Others may have to step aside." }
}

expect dismantling_progress(Bench.heaped(drawn("ab", corridor))) == "The frame is empty."

test "with several pieces astray, the hint is for the one that went in first" {
  shoved = Bench.assembled(drawn("ab", corridor)).after(Push { piece: 0, way: :left })
    else panic("there's room")
  expect advise(shoved)?.piece == 1
}
