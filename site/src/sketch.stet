// A gate on the carving board, with the cells that its maker has pinned.
import ./carving_rules { WouldSplit }
import ./gate { Frame, Gate, Side }
import ./grid { Cell }
import ./notation

// The pins are in reading order, so that equal sketches are equal however they were pinned.
pub type Sketch { pub readonly gate: Gate, pub readonly pins: List<Cell> }
  claim every pin in @pins { can_pin(@gate.frame, pin) }

// That's any cell but a corner.
pub fn can_pin(frame: Frame, cell: Cell) -> Bool {
  frame.is_inside(cell.x, cell.y) or frame.can_open(cell)
}

pub fn Sketch.new(take gate: Gate, pins: [Cell] = []) -> Sketch {
  claim result.gate == gate
  claim every cell: Cell {
    result.pins.has(cell) == (pins.has(cell) and can_pin(gate.frame, cell))
  }

  kept = gate.frame.cells().filter(cell => pins.has(cell) and can_pin(gate.frame, cell))
  Sketch { gate, pins: kept }
}

// The pins stay where they are.
pub fn Sketch.with_gate(self, changed: Gate) -> Sketch { Sketch(changed, @pins) }

pub fn Sketch.with_pins(self, cells: [Cell], is_pinned: Bool) -> Sketch {
  claim result.gate == @gate
  claim every cell: Cell {
    result.pins.has(cell)
      == if cells.has(cell) and can_pin(@gate.frame, cell) { is_pinned } else { @pins.has(cell) }
  }

  Sketch(@gate, if is_pinned { @pins + cells } else { @pins.filter(pin => not cells.has(pin)) })
}

// Pins on the right and bottom sides move with them, and one whose cell is cut off is dropped.
pub fn Sketch.resized(self, width: Side, height: Side) -> Sketch fails WouldSplit {
  claim if succeeds {
    every cell: Cell {
      result.pins.has(cell) == any was in @pins {
        is_carried(was.x, cell.x, @gate.frame.width, width)
          and is_carried(was.y, cell.y, @gate.frame.height, height)
      }
    }
  }

  frame = @gate.frame
  moved = @pins.filter_map(pin => {
    some(Cell {
      x: try carried(pin.x, frame.width, width),
      y: try carried(pin.y, frame.height, height),
    })
  })

  Sketch(carving_rules.resize(@gate, width, height), moved)
}

spec fn is_carried(from: Int, to: Int, old_side: Int, new_side: Int) -> Bool {
  (from == old_side and to == new_side) or (from == to and from < old_side and from < new_side)
}

fn carried(at: Int, old_side: Side, new_side: Side) -> Int? {
  if at == old_side { new_side } else if at < new_side { at } else { none }
}

// The gate's own text. If there are pins, a slash follows, and then a 1 or a 0 for each cell.
pub fn Sketch.write(self) -> Text {
  code = notation.write(@gate)
  if @pins.is_empty() { return code }
  marks = @gate.frame.cells().map(cell => if @pins.has(cell) { "1" } else { "0" })
  "{code}/{marks.join("")}"
}

// Returns none for any text that `write` couldn't have made.
pub fn Sketch.read(text: Str) -> Sketch? {
  claim if result is some(sketch) { sketch.write() == text }

  (code, marks) = text.cut('/')
  gate = try notation.read(code)
  var pins = List<Cell>()
  for at, cell in gate.frame.cells() {
    if marks?.bytes.get(at) == '1' { pins.push(cell) }
  }

  sketch = Sketch(gate, pins)
  if sketch.write() == text { sketch } else { none }
}
