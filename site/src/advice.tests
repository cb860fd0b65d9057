import ./by_hand { every_try }
import ./drawn { corridor, drawn, knot }
import ./sliding { Push }

// Hints are never given for a gate with a shortcut, so this one has no way out.
const closed = corridor.replace("ba.", "ba#")

test "with every piece in, the hint is for one that isn't home" {
  whole = Bench.assembled(drawn("ab", closed))
  expect advise(whole) is none
  astray = whole.after(Push { piece: 0, way: :down }) else panic("Ash has room")
  expect advise(astray) == Advice {
    piece: 0,
    text: "Ash belongs in the outline. Others may have to step aside.",
    can_put: true,
  }
}

expect dismantling_progress(Bench.heaped(drawn("ab", corridor))) == "The frame is empty."

test "with several pieces astray, the hint is for the one that went in first" {
  shoved = Bench.assembled(drawn("ab", closed)).after(Push { piece: 0, way: :left })
    else panic("there's room")
  expect advise(shoved)?.piece == 1
}

test "wherever a friend has got to, they're told to take a piece out just when they have to" {
  set_time_limit(2m)
  tries = every_try(drawn("cba", knot))
  expect tries.any(attempt => attempt.1) and tries.any(attempt => not attempt.1)
  for (bench, can_finish) in tries {
    advice = advise(bench) else {
      expect bench.is_whole()
      continue
    }

    expect advice.text.contains("Slide it out") == not can_finish
    expect advice.can_put == can_finish
  }
}
