import ./drawn { cells_at, drawn }
import ./gate { Side }

const picture = """
  ######
  #aaa.#
  #....#
  #b...#
  #....#
  ######
  """

fn at(x: Int, y: Int) -> Spot { Spot.middle_of(Cell { x, y }) }

fn stroke(tool: Tool, path: [(Int, Int)], pins: [(Int, Int)] = []) -> Stroke {
  (spots, start) = (path.map(((x, y)) => at(x, y)), Sketch(drawn("ab", picture), cells_at(pins)))
  var made = Stroke.begin(start, tool, spots[0]) else panic("there's wood to carve")
  for spot in spots { made.drag_to(spot) }
  made
}

test "a quick drag grows a piece through every cell, and stops at the frame" {
  expect stroke(:grow, [(0, 2), (9, 2)]).sketch.gate == drawn("ab", picture.replace("b...", "bbbb"))
}

test "a drag reaches the far corner of a gate that isn't square" {
  (width, height) = each((4, 8), (8, 4))
  var made = Stroke.begin(Sketch(Gate.blank(Side(width), Side(height))), :grow, at(0, 0))
    else panic("there's room to carve")
  made.drag_to(at(20, 20))
  expect made.sketch.gate.wood_at(Cell { x: width - 1, y: height - 1 }) == :oak
}

test "growing from a gap starts a piece, and so does the other tool anywhere" {
  expect stroke(:grow, [(3, 0), (2, 0)]).sketch.gate
    == drawn("abo", picture.replace("aaa.", "aaoo"))
  expect stroke(:new_piece, [(2, 0), (3, 0)]).sketch.gate
    == drawn("abo", picture.replace("aaa.", "aaoo"))
}

test "a cut through a piece is held back until the stroke has taken the stray part too" {
  halfway = stroke(:chisel, [(1, 0)])
  expect halfway.sketch.gate == drawn("ab", picture) and halfway.splits == :ash
  expect halfway.held_back() == [Cell { x: 1, y: 0 }]
  whole = stroke(:chisel, [(1, 0), (2, 0)])
  expect whole.sketch.gate == drawn("ab", picture.replace("aaa", "a..")) and whole.splits is none
}

test "a cut that begins on the frame only cuts the frame" {
  tool = each(Tool.grow, :new_piece, :chisel)
  opened = picture.replace("#aaa", ".aaa")
  expect stroke(tool, [(-1, 0), (2, 0)]).sketch.gate == drawn("ab", opened)
}

test "a stroke of pins crosses frame, wood and gaps, and cuts none of them" {
  made = stroke(:pin, [(-1, 2), (4, 2)], pins: [(1, 2)])
  row = cells_at([(-1, 2), (0, 2), (1, 2), (2, 2), (3, 2), (4, 2)])
  expect made.sketch == Sketch(drawn("ab", picture), row) and made.held_back().is_empty()
}

test "a stroke that begins on a pin only unpins" {
  expect stroke(:pin, [(0, 0), (3, 0)], pins: [(0, 0), (2, 0), (0, 1)]).sketch.pins
    == cells_at([(0, 1)])
}

test "a stroke pins no corner, and nothing that it passes outside the gate" {
  expect stroke(:pin, [(-1, -1), (0, -1), (0, -4), (9, -4), (9, 2)]).sketch.pins
    == cells_at([(0, -1)])
}

test "a cut changes a pinned cell, and the pin stays" {
  expect stroke(:chisel, [(2, 0)], pins: [(2, 0)]).sketch
    == Sketch(drawn("ab", picture.replace("aaa", "aa.")), cells_at([(2, 0)]))
}

expect Stroke.begin(Sketch(drawn("ab", picture)), :grow, at(-1, each(-1, -2, 4))) is none
expect Wood.all.all(wood => supply.has(wood))
