import ./drawn { drawn }

fn pair() -> Gate {
  drawn(
    "ab",
    """
      ######
      #a.b..
      #....#
      #....#
      #....#
      ######
      """,
  )
}

fn pushes(piece: Int, way: Direction, count: Size) -> List<Push> {
  List.filled(count, Push { piece, way })
}

test "moves that can't be made aren't a replay" {
  expect Replay.of(pair(), pushes(0, :down, 3)) is not none
  expect Replay.of(pair(), pushes(0, :down, 4)) is none
  expect Replay.of(pair(), pushes(each(-1, 2), :down, 1)) is none
}

test "repeated pushes read as one slide, with what it shoves and frees" {
  moves = pushes(0, :down, 1) + pushes(0, :up, 1) + pushes(0, :right, 4)
  replay = Replay.of(pair(), moves) else panic("these can be made")
  expect replay.slides() == [
    Slide { piece: 0, way: :down, from: 0, to: 1, shoved: [], freed: [] },
    Slide { piece: 0, way: :up, from: 1, to: 2, shoved: [], freed: [] },
    Slide { piece: 0, way: :right, from: 2, to: 6, shoved: [1], freed: [1] },
  ]
  expect replay.end() == [some(Offset { x: 4, y: 0 }), none]
  expect replay.place_of(1, 6) == Offset { x: 3, y: 0 }
}

test "a slide ends when a piece comes out, so that two never seem to leave together" {
  replay = Replay.of(pair(), pushes(0, :right, 5)) else panic("these can be made")
  expect replay.slides().map(slide => (slide.to, slide.freed)) == [(4, [1]), (5, [0])]
}

test "a piece that's out stays where it left, whichever way the rest go on" {
  replay =
    Replay.of(pair(), pushes(1, :right, 3) + pushes(0, :down, 2)) else panic("these can be made")
  expect replay.place_of(1, each(3..=5)) == Offset { x: 3, y: 0 }
}
