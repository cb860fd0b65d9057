import ./drawn { drawn }

// Ash has to wind its way out of Elm, by a mouth that's one cell from Elm's left side.
const spiral = """
  ##########
  .eeeeeeee.
  .e......e.
  .e.eeee.e.
  .e.ea...e.
  .e.eeeeee.
  .e.e......
  ##########
  """

fn is_free(order: Str, picture: Str, others: [Offset?], ash: Offset) -> Bool {
  gate = drawn(order, picture)
  can_slide_free(gate, [none] + others, gate.pieces[0].shape, ash)
}

test "a piece may turn as often as it needs to, but can't come back within the frame's edge" {
  (x, is_mouth_clear) = each((8, true), (7, false))
  at = Offset { x, y: 0 }
  expect is_free("ae", spiral, [at], at) == is_mouth_clear
}

test "a piece can be hooked between two others, where neither would hold it alone" {
  picture = "######\n#eee..\n#eab..\n#bbb..\n#....#\n######"
  at = Offset { x: 4, y: 0 }
  expect not is_free("aeb", picture, [at, at], at)
  expect is_free("aeb", picture, [at, none], at) and is_free("aeb", picture, [none, at], at)
}
