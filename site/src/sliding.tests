import ./drawn { drawn, offset }

fn hooks() -> Gate {
  drawn(
    "abc",
    """
      ######
      #aa...
      #abb..
      #.c..#
      #....#
      ######
      """,
  )
}

fn after(gate: Gate, pushes: [(Int, Direction)]) -> Layout? {
  var layout = assembled(gate)
  for (piece, way) in pushes { layout = try pushed(gate, layout, Push { piece, way }) }
  layout
}

test "a piece with room moves one cell, alone" {
  expect after(hooks(), [(1, :right)]) == [offset(0, 0), offset(1, 0), offset(0, 0)]
}

test "a piece shoves those in its way, and those in theirs" {
  expect after(hooks(), [(0, :right)]) == [offset(1, 0), offset(1, 0), offset(0, 0)]
  expect after(hooks(), [(0, :down)]) == [offset(0, 1), offset(0, 1), offset(0, 1)]
}

test "the frame stops a piece, even through other pieces" {
  expect after(hooks(), [(0, :left)]) is none
  expect after(hooks(), [(2, :up)]) is none
}

test "a piece is out once it has left the opening, and not while it's in it" {
  expect after(hooks(), List.filled(3, (1, Direction.right)))
    == [offset(0, 0), offset(3, 0), offset(0, 0)]
  expect after(hooks(), List.filled(4, (1, Direction.right))) == [offset(0, 0), none, offset(0, 0)]
  expect after(hooks(), List.filled(5, (1, Direction.right))) is none
}
