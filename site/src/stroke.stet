// One press and drag of a tool. The whole stroke is judged at once, so a cut that would split a
// piece is held back, and goes through if the rest of the stroke makes it good.
import ./carving { keeps_turns }
import ./gate { Gate, Wood, differ_only_at }
import ./grid { Cell, ways_toward }

pub type Tool = grow | new_piece | chisel

// What a stroke does to the cells that it crosses, which is settled by where it begins.
type Work = fill(Wood?) | open_frame(Bool)

pub data NoWoodLeft {}

pub type Stroke {
  pub readonly start: Gate,
  work: Work,
  cells: List<Cell>,
  tip: Cell,
  // The gate as it was when the stroke last left every piece whole.
  pub readonly gate: Gate,
  // The wood that the stroke would split, as it stands.
  pub readonly splits: Wood? = none,
}
  claim differ_only_at(@start, @gate, @cells) and keeps_turns(@start.pieces, @gate.pieces)

// Returns none if there's nothing to carve at this cell.
pub fn Stroke.begin(gate: Gate, tool: Tool, cell: Cell) -> Stroke? fails NoWoodLeft {
  var stroke = Stroke {
    start: gate,
    work: try work_at(gate, tool, cell),
    cells: [],
    tip: cell,
    gate,
  }

  stroke.cross(cell)
  stroke
}

fn work_at(gate: Gate, tool: Tool, cell: Cell) -> Work? fails NoWoodLeft {
  if gate.frame.can_open(cell) { return :open_frame(gate.frame.is_solid(cell.x, cell.y)) }
  if not gate.frame.is_inside(cell.x, cell.y) { return none }
  match tool {
    :grow => :fill(gate.wood_at(cell) else unused_wood(gate))
    :new_piece => :fill(unused_wood(gate))
    :chisel => :fill(none)
  }
}

// Woods that look least alike come first.
const supply: [Wood] = [:oak, :cherry, :birch, :walnut, :plum, :elm, :larch, :ash]

fn unused_wood(gate: Gate) -> Wood fails NoWoodLeft {
  supply.first_where(wood => gate.turn_of(wood) is none) else fail NoWoodLeft {}
}

// Crosses every cell on the way, since a quick pointer skips some.
pub fn Stroke.drag_to(edit self, cell: Cell) {
  rim = if @work is :open_frame(_) { 1 } else { 0 }
  x = cell.x.clamp(-rim, @start.frame.width - 1 + rim)
  y = cell.y.clamp(-rim, @start.frame.height - 1 + rim)
  while ways_toward(x - @tip.x, y - @tip.y).first() is some(way) { @cross(@tip.next(way)) }
}

fn Stroke.cross(edit self, cell: Cell) {
  @tip = cell
  if @cells.has(cell) { return }
  @cells.push(cell)
  @gate = match @work {
    :open_frame(is_open) => carving.cut_frame(@start, @cells, is_open)
    :fill(wood) => carving.carve(@start, @cells, wood) catch refusal {
      @splits = refusal.wood
      return
    }
  }

  @splits = none
}

// The cells that the stroke has crossed, and hasn't been allowed to change.
pub fn Stroke.held_back(self) -> List<Cell> {
  :fill(wood) = @work else return []
  @cells.filter(cell => @gate.wood_at(cell) != wood)
}
