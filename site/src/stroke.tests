import ./drawn { cells_at, drawn }
import ./gate { Side }

const picture = """
  ######
  #aaa.#
  #....#
  #b...#
  #....#
  ######
  """

fn middle_spot(x: Int, y: Int) -> Spot { Spot.middle_of(Cell { x, y }) }

fn stroke(tool: Tool, path: [(Int, Int)], pins: [(Int, Int)] = []) -> Stroke {
  (spots, start) =
    (path.map(((x, y)) => middle_spot(x, y)), Sketch(drawn("ab", picture), cells_at(pins)))
  var made = Stroke.begin(start, tool, spots[0]) else panic("there's wood to carve")
  for spot in spots { made.drag_to(spot) }
  made
}

test "a quick drag grows a piece through every cell, and stops at the frame" {
  expect stroke(:grow, [(0, 2), (9, 2)]).sketch.gate == drawn("ab", picture.replace("b...", "bbbb"))
}

test "a drag reaches the far corner of a gate that isn't square" {
  (width, height) = each((4, 8), (8, 4))
  var made = Stroke.begin(Sketch(Gate.blank(Side(width), Side(height))), :grow, middle_spot(0, 0))
    else panic("there's room to carve")
  made.drag_to(middle_spot(3 * (width - 1), 3 * (height - 1)))
  expect made.sketch.gate.wood_at(Cell { x: width - 1, y: height - 1 }) == :oak
}

test "growing from a gap starts a piece, and so does the other tool anywhere" {
  expect stroke(:grow, [(3, 0), (2, 0)]).sketch.gate
    == drawn("abo", picture.replace("aaa.", "aaoo"))
  expect stroke(:new_piece, [(2, 0), (3, 0)]).sketch.gate
    == drawn("abo", picture.replace("aaa.", "aaoo"))
}

test "a cut through a piece is held back until the stroke has taken the stray part too" {
  halfway = stroke(:chisel, [(1, 0)])
  expect halfway.sketch.gate == drawn("ab", picture) and halfway.splits == :ash
  expect halfway.held_back() == [Cell { x: 1, y: 0 }]
  whole = stroke(:chisel, [(1, 0), (2, 0)])
  expect whole.sketch.gate == drawn("ab", picture.replace("aaa", "a..")) and whole.splits is none
}

test "a cut that begins on the frame only cuts the frame" {
  tool = each(Tool.grow, :new_piece, :chisel)
  opened = picture.replace("#aaa", ".aaa")
  expect stroke(tool, [(-1, 0), (2, 0)]).sketch.gate == drawn("ab", opened)
}

test "a stroke of pins crosses frame, wood and gaps, and cuts none of them" {
  made = stroke(:pin, [(-1, 2), (4, 2)], pins: [(1, 2)])
  row = cells_at([(-1, 2), (0, 2), (1, 2), (2, 2), (3, 2), (4, 2)])
  expect made.sketch == Sketch(drawn("ab", picture), row) and made.held_back().is_empty()
}

test "a stroke that begins on a pin only unpins" {
  expect stroke(:pin, [(0, 0), (3, 0)], pins: [(0, 0), (2, 0), (0, 1)]).sketch.pins
    == cells_at([(0, 1)])
}

test "a stroke pins no corner, and nothing that it passes outside the gate" {
  expect stroke(:pin, [(-1, -1), (0, -1), (0, -4), (9, -4), (9, 2)]).sketch.pins
    == cells_at([(0, -1)])
}

test "a cut changes a pinned cell, and the pin stays" {
  expect stroke(:chisel, [(2, 0)], pins: [(2, 0)]).sketch
    == Sketch(drawn("ab", picture.replace("aaa", "aa.")), cells_at([(2, 0)]))
}

expect Stroke.begin(Sketch(drawn("ab", picture)), :grow, middle_spot(-1, each(-1, -2, 4))) is none
expect Wood.all.all(wood => supply.has(wood))

test "a piece that's grown out of the gate and back in is held back until it's joined up" {
  path: List<(Int, Int)> = [(0, 2), (-2, 2), (-2, 4), (2, 4), (2, 2)]
  apart = stroke(:grow, path)
  expect apart.sketch.gate == drawn("ab", picture) and apart.splits == :birch
  expect apart.held_back() == cells_at([(2, 3), (2, 2)])
  expect stroke(:grow, path + [(1, 2)]).sketch.gate
    == drawn("ab", picture.replace("b...#\n#....", "bbb.#\n#..b."))
}

test "a drag that goes exactly through corners still grows one piece" {
  expect stroke(:grow, [(0, 2), (1, 1)]).sketch.gate
    == drawn("ab", picture.replace("....#\n#b...", ".b..#\n#bb.."))
}

// The model looks at a thousand points on each leg. A cell that has one is passed over, and a cell
// that's a hundredth of its width from them all isn't.
test "wherever a drag goes, it pins just the cells under it" (legs: List<(u8, u8)>) {
  start = Sketch(drawn("ab", picture))
  var tip = middle_spot(1, 1), made = Stroke.begin(start, :pin, tip) else panic("it can be pinned")
  var points: List<Spot> = [tip]
  for (x, y) in legs {
    to = Spot { x: Int(x) * 1237 % 9000 - 2500, y: Int(y) * 2741 % 9000 - 2500 }
    for i in 1..=1000 {
      points.push(Spot {
        x: tip.x + ((to.x - tip.x) * i).floor_div(1000),
        y: tip.y + ((to.y - tip.y) * i).floor_div(1000),
      })
    }

    made.drag_to(to)
    tip = to
  }

  for cell in start.with_pins(start.gate.frame.cells(), true).pins {
    middle = middle_spot(cell.x, cell.y)
    nearest = points.map(point => max((point.x - middle.x).abs(), (point.y - middle.y).abs())).min()
      else panic("there's the first")
    expect if made.sketch.pins.has(cell) { nearest <= 510 } else { nearest >= 499 }
  }
}
