// One press and drag of a tool. The whole stroke is judged at once, so a cut that would split a
// piece is held back, and goes through if the rest of the stroke makes it good.
import ./carving_rules { keeps_turns }
import ./gate { Gate, Wood, differ_only_at }
import ./grid { Cell }
import ./line { Spot, cells_along, passes_over }
import ./sketch { Sketch }

pub type Tool = grow | new_piece | chisel | pin

// What a stroke does to the cells that it crosses, which is settled by where it begins.
type Work = fill(Wood?) | open_frame(Bool) | pin(Bool)

pub data NoWoodLeft {}

pub type Stroke {
  pub readonly start: Sketch,
  work: Work,
  cells: List<Cell>,
  // Where the pointer or the cursor is, which may be off the gate.
  tip: Spot,
  // The sketch as it was when the stroke last left every piece whole.
  pub readonly sketch: Sketch,
  // The wood that the stroke would split, as it stands.
  pub readonly splits: Wood? = none,
}
  claim differ_only_at(@start.gate, @sketch.gate, @cells)
    and keeps_turns(@start.gate.pieces, @sketch.gate.pieces)
  // Pinning cuts nothing, and a cut moves no pin.
  claim if @work is :pin(_) { @sketch.gate == @start.gate }
  claim every cell: Cell {
    @sketch.pins.has(cell) == @start.pins.has(cell) or (@work is :pin(_) and @cells.has(cell))
  }

// Returns none if there's nothing to carve at this cell.
pub fn Stroke.begin(sketch: Sketch, tool: Tool, tip: Spot) -> Stroke? fails NoWoodLeft {
  claim if succeeds and result is some(begun) {
    begun.start == sketch and begun.tip == tip and begun.cells == [tip.cell()]
  }

  var stroke = Stroke {
    start: sketch,
    work: try work_at(sketch, tool, tip.cell()),
    cells: [],
    tip,
    sketch,
  }

  stroke.cross(tip.cell())
  stroke
}

fn work_at(sketch: Sketch, tool: Tool, cell: Cell) -> Work? fails NoWoodLeft {
  gate = sketch.gate
  if not gate.frame.encloses(cell.x, cell.y) { return none }
  match tool {
    :pin => :pin(not sketch.pins.has(cell))
    _ if gate.frame.can_open(cell) => :open_frame(gate.frame.is_solid(cell.x, cell.y))
    _ if not gate.frame.is_inside(cell.x, cell.y) => none
    :grow => :fill(gate.wood_at(cell) else unused_wood(gate))
    :new_piece => :fill(unused_wood(gate))
    :chisel => :fill(none)
  }
}

// Woods that look least alike come first.
const supply: [Wood] = [:oak, :cherry, :birch, :walnut, :plum, :elm, :larch, :ash]

fn unused_wood(gate: Gate) -> Wood fails NoWoodLeft {
  supply.first_where(wood => gate.turn_of(wood) is none) else fail NoWoodLeft {}
}

// Crosses every cell on the way, since a quick pointer skips some.
pub fn Stroke.drag_to(edit self, to: Spot) {
  claim @tip == to and @start == old @start
  claim every cell in @cells { (old @cells).has(cell) or passes_over(old @tip, to, cell) }
  claim every cell in cells_along(old @tip, to) {
    @cells.has(cell) or not @start.gate.frame.encloses(cell.x, cell.y)
  }

  for cell in cells_along(@tip, to) { @cross(cell) }
  @tip = to
}

fn Stroke.cross(edit self, cell: Cell) {
  if @cells.has(cell) or not @start.gate.frame.encloses(cell.x, cell.y) { return }
  @cells.push(cell)
  @sketch = match @work {
    :pin(is_pinned) => @start.with_pins(@cells, is_pinned)
    :open_frame(is_open) => @start.with_gate(carving_rules.cut_frame(@start.gate, @cells, is_open))
    :fill(wood) => @start.with_gate(carving_rules.carve(@start.gate, @cells, wood)) catch refusal {
      @splits = refusal.wood
      return
    }
  }

  @splits = none
}

// The cells that the stroke has crossed, and hasn't been allowed to change.
pub fn Stroke.held_back(self) -> List<Cell> {
  :fill(wood) = @work else return []
  gate = @sketch.gate
  @cells.filter(cell => gate.frame.is_inside(cell.x, cell.y) and gate.wood_at(cell) != wood)
}
