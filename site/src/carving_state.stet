// The tool that the maker has chosen, and the stroke that they're making with it.
import ./design
import ./finish_state
import ./gate { Wood }
import ./grid { Cell, Direction }
import ./line { Spot }
import ./stroke { Stroke, Tool }

pub var tool = Tool.grow

// Why the last cut wasn't made.
pub var refusal = ""

pub fn choose(chosen: Tool) { (@tool, @refusal) = (chosen, "") }

pub fn refuse_to_split(wood: Wood) {
  @refusal = "That would split {wood.label}. Every piece has to stay connected."
}

// A refusal is out of date once the maker has moved on.
task forget_refusal {
  run while not @refusal.is_empty()
  restart on @refusal

  await sleep(6s)
  @refusal = ""
}

// What a stroke is made with. A pointer's is saved when it's let go, and the keyboard's as it goes.
pub type Input = keyboard | pointer(id: Int)

data Cut { stroke: Stroke, by: Input }

// The tool as it's moved over one board, put down and lifted.
pub helper tool_on_board() {
  // This is none while the tool is up.
  var cut: Cut? = none
  pub var cursor = Cell { x: 0, y: 0 }
  pub var is_off_gate = false
  pub live stroke = @cut?.stroke

  // An offer that comes in the middle of a stroke waits for it to end.
  pub live offer = if @cut is none { finish_state.on_board } else { none }

  // A stroke began from the gate as it was, so it can't outlive an undo or another tab's change.
  task drop_stale_stroke {
    restart on design.sketch

    is_own_save = is_held_by(:keyboard) and @stroke?.sketch == design.sketch
    if not is_own_save { abandon() }
    @cursor = on_gate(@cursor)
  }

  pub fn is_held_by(input: Input) -> Bool { @cut?.by == input }

  // A pointer can take over from the keyboard, whose stroke is saved already, but not from another
  // pointer.
  pub fn put_down(by: Input, spot: Spot) {
    if @cut?.by is some(:pointer(_)) { return }

    // A cut is always to the maker's own gate, which they should see before they make it.
    if @offer is not none and @tool != :pin { return finish_state.flip(true) }
    @refusal = ""
    begun = Stroke.begin(design.sketch, @tool, spot) catch _ {
      @refusal = "All {Wood.all.size} woods are in use. Grow a piece, or remove one."
      none
    }

    @cut = begun.map(first => Cut { stroke: first, by })
    move_to(by, spot)
  }

  // Anything can move the tool while it's up. Once it's down, it follows only what put it down.
  pub fn move_to(by: Input, spot: Spot) {
    if @cut is not none and not is_held_by(by) { return }
    @cursor = on_gate(spot.cell())
    @is_off_gate = @cursor != spot.cell()
    if edit @cut is some(current) { current.stroke.drag_to(spot) }
    moved = @stroke else return
    if by == :keyboard { save_so_far(moved) }
    if moved.splits is some(wood) { refuse_to_split(wood) } else { @refusal = "" }
  }

  pub fn step(way: Direction) {
    move_to(:keyboard, Spot.middle_of(on_gate(@cursor.next(way))))
  }

  pub fn put_down_or_lift() {
    if @cut is none { put_down(:keyboard, Spot.middle_of(@cursor)) } else { lift() }
  }

  pub fn lift() {
    if @cut.take() is some(done) { design.replace_sketch(done.stroke.sketch) }
  }

  // Ends the stroke, and saves no more of it than has been saved.
  pub fn abandon() { @cut = none }

  // Ends the stroke, and undoes any of it that has been saved.
  pub fn take_back() {
    dropped = @cut.take() else return
    if design.sketch != dropped.stroke.start { design.undo_change() }
  }
}

// No key is held while the tool is down, so the maker may never lift it. Their stroke is saved as
// it goes, and is still one step to undo.
fn save_so_far(keyed: Stroke) {
  if design.sketch == keyed.start {
    design.replace_sketch(keyed.sketch)
  } else {
    design.amend(keyed.sketch)
  }
}

fn on_gate(cell: Cell) -> Cell {
  frame = design.gate.frame
  Cell { x: cell.x.clamp(-1, frame.width), y: cell.y.clamp(-1, frame.height) }
}
