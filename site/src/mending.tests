import ./drawn { corridor, drawn, knot }
import ./model { outcome_of }
import ./notation

test "a knot with one cell too few is mended, and the model agrees with every mend" {
  leaky = drawn("cba", knot.replace("#bbb.#", "#bb..#"))
  mends = find_mends(leaky)
  expect mends.has(Mend { cell: Cell { x: 2, y: 3 }, gate: drawn("cba", knot), slides: 11 })
  for mend in mends {
    (before, after) = (notation.write(leaky), notation.write(mend.gate))
    expect outcome_of(after) == :forced
    expect List.filled_by(before.size, at => before[at] != after[at]).count(differs => differs) == 1
  }
}

test "a stuck gate is mended by the opening that it lacks" {
  mends = find_mends(drawn("cba", knot.replace(".baaa#", "#baaa#")))
  expect mends.any(mend => mend.cell == Cell { x: -1, y: 2 })
}

test "removing a piece doesn't count as a mend" {
  expect find_mends(drawn("ab", corridor)).all(mend => mend.gate.pieces.size == 2)
}
