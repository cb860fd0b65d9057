import ./drawn { drawn }
import ./gate { Side }

const picture = """
  ######
  #aaa.#
  #....#
  #b...#
  #....#
  ######
  """

fn stroke(tool: Tool, path: [(Int, Int)]) -> Stroke {
  cells = path.map(((x, y)) => Cell { x, y })
  var made = Stroke.begin(drawn("ab", picture), tool, cells[0]) else panic("there's wood to carve")
  for cell in cells { made.drag_to(cell) }
  made
}

test "a quick drag grows a piece through every cell, and stops at the frame" {
  expect stroke(:grow, [(0, 2), (9, 2)]).gate == drawn("ab", picture.replace("b...", "bbbb"))
}

test "a drag reaches the far corner of a gate that isn't square" {
  (width, height) = each((4, 8), (8, 4))
  var made = Stroke.begin(Gate.blank(Side(width), Side(height)), :grow, Cell { x: 0, y: 0 })
    else panic("there's room to carve")
  made.drag_to(Cell { x: 20, y: 20 })
  expect made.gate.wood_at(Cell { x: width - 1, y: height - 1 }) == :oak
}

test "growing from a gap starts a piece, and so does the other tool anywhere" {
  expect stroke(:grow, [(3, 0), (2, 0)]).gate == drawn("abo", picture.replace("aaa.", "aaoo"))
  expect stroke(:new_piece, [(2, 0), (3, 0)]).gate == drawn("abo", picture.replace("aaa.", "aaoo"))
}

test "a cut through a piece is held back until the stroke has taken the stray part too" {
  halfway = stroke(:chisel, [(1, 0)])
  expect halfway.gate == drawn("ab", picture) and halfway.splits == :ash
  expect halfway.held_back() == [Cell { x: 1, y: 0 }]
  whole = stroke(:chisel, [(1, 0), (2, 0)])
  expect whole.gate == drawn("ab", picture.replace("aaa", "a..")) and whole.splits is none
}

test "a stroke that begins on the frame only cuts the frame" (tool: Tool) {
  opened = picture.replace("#aaa", ".aaa")
  expect stroke(tool, [(-1, 0), (2, 0)]).gate == drawn("ab", opened)
}

expect Stroke.begin(drawn("ab", picture), :grow, Cell { x: -1, y: each(-1, -2, 4) }) is none
expect Wood.all.all(wood => supply.has(wood))
