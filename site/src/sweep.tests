import ./drawn { all_pinned_but, drawn, five_free, knot, rough }

// How many cells each draft changes.
fn depths_of(sketch: Sketch) -> List<Int> {
  mine = Draft.of(sketch.gate)
  var sweep = Sweep(sketch), seen = Set<Draft>(), depths = List<Int>()
  while sweep.depth() is some(depth) {
    draft = sweep.next() else panic("it has a depth")
    changed =
      List.filled_by(mine.fills.size, at => at).filter(at => draft.fills[at] != mine.fills[at])
    expect seen.add(draft) and changed.size == depth
    expect changed.all(at => not sketch.pins.has(sketch.gate.frame.cells()[at]))
    depths.push(depth)
  }

  expect sweep.next() is none
  depths
}

test "each way of filling the free cells comes once, and those with fewer changes come first" {
  // Three cells can each be one of four woods or a gap, and two are open or shut.
  depths = depths_of(five_free())
  expect depths.size == 5 * 5 * 5 * 2 * 2 and depths == depths.sorted()
  expect depths_of(all_pinned_but(drawn("lwcb", rough), [])) == [0]
}

test "it stops at twelve changes" {
  sides = [0, 1, 2, 3].flat_map(i => [(i, -1), (-1, i), (4, i)]) + [(0, 4)]
  expect depths_of(all_pinned_but(drawn("cba", knot), sides)).size == 8192 - 1
}
