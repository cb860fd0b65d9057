import ./by_hand { every_try }
import ./drawn { corridor, drawn, knot }
import ./gate { Wood }
import ./patterns { Pattern }
import ./physics { Offset }
import ./sliding { Push }

// Hints are never given for a gate with a shortcut, so this one has no way out.
const closed = corridor.replace("ba.", "ba#")

test "with every piece in, the hint is for one that isn't home" {
  whole = Bench.assembled(drawn("ab", closed))
  expect advise(whole) is none
  astray = whole.after(Push { piece: 0, way: :down }) else panic("Ash has room")
  expect advise(astray) == Advice {
    piece: 0,
    text: "Ash belongs in the outline. Others may have to step aside.",
    can_put: true,
  }
}

expect dismantling_progress(Bench.heaped(drawn("ab", corridor))) == "The frame is empty."

test "with several pieces astray, the hint is for the one that went in first" {
  shoved = Bench.assembled(drawn("ab", closed)).after(Push { piece: 0, way: :left })
    else panic("there's room")
  expect advise(shoved)?.piece == 1
}

test "wherever a friend has got to, they're told to take a piece out just when they have to" {
  set_time_limit(2m)
  tries = every_try(drawn("cba", knot))
  expect tries.any(attempt => attempt.1) and tries.any(attempt => not attempt.1)
  for (bench, can_finish) in tries {
    advice = advise(bench) else {
      expect bench.is_whole()
      continue
    }

    expect advice.text.contains(" out again, ") == not can_finish
    expect advice.can_put == can_finish
  }
}

// In the order that the text has them.
fn woods_named(text: Str) -> List<Text> {
  text.replace(",", "").words().list().filter_map(word => {
    Wood.all.first_where(wood => wood.label == word).map(wood => Text(wood.label))
  })
}

// The knot's order is against the alphabet, and Wicket's last two are with it.
test "at any dead end, the hint blames no piece, and names each that has to go home first" {
  set_time_limit(2m)
  gate = each(drawn("cba", knot), Pattern.wicket.gate())
  var counts = Set<Int>()
  for (bench, can_finish) in every_try(gate) {
    advice = advise(bench) else continue
    if can_finish or advice.text.contains("went in too soon") { continue }
    (opening, some(rest)) = advice.text.cut('.') else panic("it has a sentence")
    expect woods_named(opening) == []

    var astray = List<Text>()
    for turn, piece in gate.pieces {
      if turn > advice.piece and bench.layout[turn] != home { astray.push(piece.wood.label) }
    }

    expect woods_named(rest) == [Text(gate.pieces[advice.piece].wood.label)] + astray.sorted()
    expect rest.ends_with(" home.") == (astray.size > 0)
    _ = counts.add(astray.size)
  }

  expect counts.size == 3
}

// Kissing Gate's order is Birch, Walnut, Cherry, Plum, Oak.
test "three pieces that have to go home are listed by the alphabet" {
  placed = [(0, 5), (0, 2), (3, 0), (0, -2)].map(((x, y)) => some(Offset { x, y }))
  bench = Bench.of(Pattern.kissing_gate.gate(), [none] + placed) else panic("the pieces fit")
  expect advise(bench)?.text
    == "The pieces can't all get home from here. Slide Walnut out again, with any piece that's in its way, and then bring Cherry, Oak and Plum home."
}
