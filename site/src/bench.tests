import ./carving_rules
import ./drawn { closed_pocket, corridor, drawn, knot, offset }
import ./model { is_in_the_clear }
import ./notation
import ./patterns { Pattern }
import ./search { examine, layouts_of }

fn dropped(bench: Bench, piece: Int, held: Offset) -> Bench {
  bench.entrance(piece, held)?.steps.last() else panic("there's a way in")
}

test "a pull goes a cell at a time, and along the frame when it can't go through" {
  steps = Bench.assembled(drawn("ab", corridor)).pull(1, offset(-1, -5))
  expect steps.map(step => step.places[1]) == [offset(-1, 0)]
}

test "a piece that's pulled out stays where it cleared the frame" {
  steps = Bench.assembled(drawn("ab", corridor)).pull(0, offset(9, 0))
  expect steps.map(step => (step.layout[0], step.places[0]))
    == [(some(offset(1, 0)), offset(1, 0)), (none, offset(2, 0))]
}

test "a piece comes in through an opening, and not from above" {
  heap = Bench.heaped(drawn("ab", corridor))
  expect heap.entrance(1, offset(0, 1)) is none
  entrance = heap.entrance(1, offset(0, 0)) else panic("it's in line with the opening")
  expect entrance.way == :left
  expect entrance.steps.map(step => step.places[1].x) == [3, 2, 1, 0]
}

test "a piece that's held just outside an opening goes in, and one that's far off doesn't" {
  heap = Bench.heaped(drawn("ab", corridor))
  expect heap.entrance(1, offset(each(3, 5), 0))?.end == offset(2, 0)
  expect heap.entrance(1, offset(6, 0)) is none
}

test "a piece that's held far off doesn't go in from the other side either" {
  heap = Bench.heaped(drawn("ab", corridor))
  expect heap.entrance(1, offset(each(-4, -6), 0))?.end == offset(-2, 0)
  expect heap.entrance(1, offset(each(-7, -15), 0)) is none
}

test "a piece comes in from across a wide gate" {
  heap = Bench.heaped(Pattern.old_rectory.gate())
  elm = heap.gate.turn_of(:elm) else panic("it has an Elm")
  expect heap.entrance(elm, offset(0, 2))?.way == :right
}

// The longest way in that there is: the widest piece, held at the far side of the widest gate.
test "a piece slides toward any place that's in line with the only open side" {
  way = Direction.all[each(0..4)]
  blank = Gate.blank(8, 8)
  door = blank.frame.cells().filter(cell => {
    behind = cell.next(way.opposite())
    not blank.frame.encloses(behind.x, behind.y)
  })

  gate = carving_rules.carve(carving_rules.cut_frame(blank, door, true), blank.frame.cells(), :oak)
  for depth in 1..=17 {
    held = offset(way.dx * (depth - 9), way.dy * (depth - 9))
    entrance = Bench.heaped(gate).entrance(0, held) else panic("it's in line, {depth} cells in")
    expect entrance.way == way and entrance.end == if depth <= 9 { held } else { offset(0, 0) }
  }
}

test "a piece on its way in stops at the first that it meets" {
  bench = dropped(dropped(Bench.heaped(drawn("ab", corridor)), 1, offset(0, 0)), 0, offset(-3, 0))
  expect bench.places == [offset(0, 0), offset(0, 0)] and bench.is_whole()
}

test "a piece that's held past an opening on the far side isn't carried out through it" {
  heap = Bench.heaped(drawn("ab", corridor.replace("#..ba.", "...ba.")))
  found =
    heap.entrance_going(Push { piece: 1, way: :left }, offset(-5, 0)) else panic("it's in reach")
  expect found.end == offset(-3, 0) and found.steps.last()?.layout == [none, some(offset(-3, 0))]
}

test "a gate isn't whole with a piece out, or with a gap covered" {
  one_in = dropped(Bench.heaped(drawn("ab", corridor)), 1, offset(-1, 0))
  expect not one_in.is_whole() and not dropped(one_in, 0, offset(0, 0)).is_whole()
}

test "pieces of one shape may change places" {
  expect dropped(dropped(Bench.heaped(drawn("ab", corridor)), 0, offset(-1, 0)), 1, offset(1, 0))
    .is_whole()
}

// Every layout that a person can get to from the heap, by dropping and pushing.
test "a sound gate can be rebuilt by hand" {
  gate = drawn("cba", knot)
  expect examine(gate, 1000).verdict is :forced(_)
  var waiting: List<Bench> = [Bench.heaped(gate)], seen = Set<Layout>()
  while waiting.pop() is some(bench) {
    if not seen.add(bench.layout) { continue }
    for piece in 0..3 {
      waiting.extend(Direction.all.filter_map(way => bench.after(Push { piece, way })))
      for spot in 0..144 {
        if bench.entrance(piece, offset(spot % 12 - 6, spot / 12 - 6)) is some(found) {
          waiting.push(found.steps[1])
        }
      }
    }
  }

  expect seen.has(assembled(gate))
}

test "a layout of any numbers is refused, or is put back just as it is" (layout: Layout) {
  if Bench.of(drawn("ab", corridor), layout) is some(bench) { expect bench.layout == layout }
}

// Each piece in turn is taken away from each position, and held at every place round the gate.
test "a piece is only lined up where the plain model can slide it to" {
  set_time_limit(2m)
  gate = drawn("bac", closed_pocket)
  var starts = Set<(Layout, Int, Offset)>()
  for layout in layouts_of(gate) else panic("it's sound") {
    for piece in 0..3 {
      var rest = copy layout
      rest[piece] = none
      bench = Bench.of(gate, rest) else panic("the rest still fit")
      for spot in 0..169 {
        found = bench.entrance(piece, offset(spot % 13 - 6, spot / 13 - 6)) else continue
        _ = starts.add((rest, piece, found.steps[0].places[piece]))
      }
    }
  }

  expect starts.size > 100
  for (rest, piece, start) in starts {
    others = rest.map(place => place.map(there => (there.x, there.y)))
    expect is_in_the_clear(notation.write(gate), others, piece, (start.x, start.y))
  }
}
