import ./drawn { corridor, drawn, gates_near, just_small_enough, knot }
import ./model { outcome_of }
import ./notation

test "a knot with one cell too few is fixed, and the model agrees with every fix" {
  leaky = drawn("cba", knot.replace("#bbb.#", "#bb..#"))
  fixes = find_fixes(leaky)
  expect fixes.has(Fix { cell: Cell { x: 2, y: 3 }, gate: drawn("cba", knot), slides: 11 })
  for fix in fixes {
    (before, after) = (notation.write(leaky), notation.write(fix.gate))
    expect outcome_of(after) == :forced
    expect List.filled_by(before.size, at => before[at] != after[at]).count(differs => differs) == 1
  }
}

test "a stuck gate is fixed by the opening that it lacks" {
  fixes = find_fixes(drawn("cba", knot.replace(".baaa#", "#baaa#")))
  expect fixes.any(fix => fix.cell == Cell { x: -1, y: 2 })
}

test "a pin takes away the fixes at its own cell, and no others" {
  leaky = drawn("cba", knot.replace(".cca..", ".ccaa."))
  all = find_fixes(leaky)
  pin = all[each(0..3)].cell
  expect find_fixes(leaky, [pin]) == all.filter(fix => fix.cell != pin)
}

test "removing a piece doesn't count as a fix" {
  expect find_fixes(drawn("ab", corridor)).all(fix => fix.gate.pieces.size == 2)
}

test "every fix that the model knows of is found, and the longest puzzles come first" {
  gate = drawn(
    "cba",
    each(
      knot.replace("#bbb.#", "#bb..#"),
      knot.replace(".baaa#", "#baaa#"),
      knot.replace("#.cc.#", "#ccc.#"),
      knot.replace(".cca..", ".ccaa."),
    ),
  )
  codes = gates_near(gate).map(near => notation.write(near))
  sound = Set.of(codes.filter(code => outcome_of(code) == :forced))
  fixes = find_fixes(gate)
  expect sound.size > 0 and Set.of(fixes.map(fix => notation.write(fix.gate))) == sound
  slides = fixes.map(fix => fix.slides)
  expect slides == slides.sorted().reversed()
}

// Sound in the order "powbc".
const just_too_large = """
  ####...##
  #p..ccc.#
  .pp..bcc.
  .p.bbbbc.
  ..oww.bb#
  .ooowwwb#
  #oo.ww.b#
  ##...#.##
  """

test "a fix is found if its search takes up to 4,000 positions" {
  set_time_limit(2m)
  (picture, positions) = each((just_small_enough, 3951), (just_too_large, 4136))
  sound = drawn("powbc", picture)
  finding = examine(sound, 20_000)
  expect finding.verdict is :forced(_) and finding.positions == positions
  leaky = drawn("powbc", picture.replace("#oo.ww", ".oo.ww"))
  expect find_fixes(leaky).any(fix => fix.gate == sound) == (positions <= 4000)
}
