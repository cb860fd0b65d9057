const code = "x0xxxx-xaa0ox-xa0oox-x00000-x000bx-xxxxxx-oba"

test "a text gives the frame, the pieces and their order" {
  gate = read(code) else panic("it's a gate")
  expect (gate.frame.width, gate.frame.height) == (4, 4)
  expect gate.frame.openings == [Cell { x: 0, y: -1 }, Cell { x: 4, y: 2 }]
  expect gate.pieces.map(piece => piece.wood) == [:oak, :birch, :ash]
  expect gate.wood_at(Cell { x: 2, y: 1 }) == :oak
  expect gate.gaps().size == 9
  expect write(gate) == code
}

test "a gate with no pieces reads back" (width: Side, height: Side) {
  expect read(write(Gate.blank(width, height))) == Gate.blank(width, height)
}

test "a text that isn't a well cut gate is refused" {
  in_two_parts = code.replace("x000bx", "xa00bx")
  open_corner = code.replace("x0xxxx", "00xxxx")
  wood_in_frame = code.replace("x0xxxx", "xaxxxx")
  frame_inside = code.replace("x000bx", "xx00bx")
  short_row = code.replace("x000bx", "x00bx")
  too_small = "xxx-xax-xxx-a"
  bad_orders = ["ob", "obaa", "obae", "obaz", "obaé"].map(order => code.replace("oba", order))
  expect read(each("", "-", in_two_parts, open_corner, wood_in_frame)) is none
  expect read(each(frame_inside, short_row, too_small)) is none
  expect bad_orders.all(text => read(text) is none)
}

test "a damaged text is refused, or read as it stands" (at: u8, damage: Text) {
  cut = Int(at) % code.size
  text = code[..cut] + damage + code[cut + 1..]
  if read(text) is some(gate) { expect write(gate) == text }
}
