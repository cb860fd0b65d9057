import ./drawn { drawn, knot }

test "a change is described by what its cell becomes" {
  gate = drawn("cba", knot)
  expect describe_change(gate, Cell { x: 0, y: 2 }) == "Grow Birch here"
  expect describe_change(gate, Cell { x: 3, y: 0 }) == "Chisel this cell away"
  expect describe_change(gate, Cell { x: -1, y: 0 }) == "Close the frame here"
  expect describe_change(gate, Cell { x: 4, y: 1 }) == "Open the frame here"
}

expect names(drawn("cba", knot), [0, 1, 2]) == "Cherry, Birch and Ash"

test no_offer {
  true, true  => "No way to finish it was found. Try fewer pins."
  false, true => "No way to finish it was found."
}
