import ./drawn { drawn }
import ./notation

const picture = """
  #.####
  #aaa.#
  #..bb.
  #....#
  #c...#
  ####.#
  """

fn sample() -> Gate { drawn("bac", picture) }

fn cell(x: Int, y: Int) -> Cell { Cell { x, y } }

test "a piece grows over gaps and over its neighbors" {
  grown = carve(sample(), [cell(3, 0), cell(2, 0), cell(4, 0)], :birch)
  expect grown == drawn("bac", picture.replace("#aaa.#", "#aabb#"))
}

test "a cut that would leave a piece in two parts is refused" {
  expect carve(sample(), [cell(1, 0)], each(none, some(Wood.oak))) fails WouldSplit { wood: :ash }
  expect carve(sample(), [cell(3, 3)], :birch) fails WouldSplit { wood: :birch }
}

test "a new wood comes last, and a piece with no cells left is gone" {
  expect carve(sample(), [cell(0, 3)], :oak) == drawn("bao", picture.replace("c", "o"))
}

test "the frame opens and closes, but not at a corner" {
  opened = cut_frame(sample(), [cell(-1, -1), cell(-1, 0), cell(0, 0)], true)
  expect opened == drawn("bac", picture.replace("#aaa", ".aaa"))
  expect cut_frame(opened, [cell(-1, 0)], false) == sample()
}

test "openings move with their side of the frame" {
  expect notation.write(resize(sample(), 5, 5))
    == "x0xxxxx-xaaa00x-x00bb00-x00000x-xc0000x-x00000x-xxxx0xx-bac"
  expect resize(resize(sample(), 8, 6), 4, 4) == sample()
}

test "shrinking drops the openings that it passes, and makes no new ones" {
  wide = cut_frame(resize(sample(), 5, 5), [cell(4, -1), cell(5, 4), cell(4, 5)], true)
  expect resize(wide, 4, 4) == sample()
}

test "shrinking is refused if it would cut a piece in two" {
  hook = carve(
    resize(sample(), 5, 4),
    [cell(3, 2), cell(4, 2), cell(4, 1), cell(4, 0), cell(3, 0)],
    :oak,
  )
  expect resize(hook, 4, 4) fails WouldSplit { wood: :oak }
}

test "pieces can be put in another order, or taken away" {
  expect reorder(sample(), :cherry, 0) == drawn("cba", picture)
  expect reorder(sample(), :birch, 2) == drawn("acb", picture)
  expect remove(sample(), :ash) == drawn("bc", picture.replace("a", "."))
}

type Near = Int where -1 <= it <= 4

test "a cut changes its own cells and no others" (cuts: List<(Near, Near, Wood?)>) {
  var gate = sample()
  for (x, y, wood) in cuts {
    after = carve(gate, [cell(x, y)], wood) catch _ { continue }
    for other in gate.frame.cells() {
      is_cut = other == cell(x, y) and 0 <= x < 4 and 0 <= y < 4
      expect after.wood_at(other) == if is_cut { wood } else { gate.wood_at(other) }
    }

    expect notation.read(notation.write(after)) == after
    gate = after
  }
}
