// The stage as a carving board, for a pointer or the keyboard, and the tools that go with it.
import icons { Icon }
import ./design
import ./finish_state
import ./fix_view { FixMarks }
import ./gate { Wood }
import ./grid { Cell, arrow_key }
import ./line { Spot }
import ./sketch { Sketch }
import ./sliding { home }
import ./stage { Plank, Stage }
import ./stroke { Stroke, Tool }
import ./viewport

table label_of(tool: Tool) -> Str {
  :grow      => "Grow"
  :new_piece => "New piece"
  :chisel    => "Chisel"
  :pin       => "Pin"
}

table hint_for(tool: Tool) -> Str {
  :grow      => "Drag out of a piece to grow it, or out of a gap to start a new one."
  :new_piece => "Drag anywhere to cut a new piece out of what's there."
  :chisel    => "Drag to cut wood away. Gaps give the pieces room to shuffle."
  :pin       => "Drag to pin the cells that suggestions must leave alone. Start on a pin to unpin."
}

var tool = Tool.grow

// Why the last cut wasn't made.
var refusal = ""

pub fn refuse_to_split(wood: Wood) {
  @refusal = "That would split {wood.label}. Every piece has to stay connected."
}

// A refusal is out of date once the maker has moved on.
task forget_refusal {
  run while not @refusal.is_empty()
  restart on @refusal

  await sleep(6s)
  @refusal = ""
}

pub view CarvingBoard() {
  var stroke: Stroke? = none

  // The pointer that's making the stroke, or none if it's the keyboard.
  var pointer: Int? = none
  var cursor = Cell { x: 0, y: 0 }
  var is_off_gate = false
  live offer = if @stroke is none { finish_state.on_board } else { none }
  live shown = @stroke?.sketch else design.sketch.with_gate(@offer?.gate else design.gate)

  // A stroke began from the gate as it was, so it can't outlive an undo or another tab's change.
  task drop_stale_stroke {
    restart on design.sketch

    if @pointer is not none or @stroke?.sketch != design.sketch { @stroke = none }
    @cursor = on_gate(@cursor)
  }

  fn begin(spot: Spot, by: Int?) {
    // A cut is always to the maker's own gate, which they should see before they make it.
    if @offer is not none and @tool != :pin { return finish_state.flip(true) }
    (@pointer, @refusal) = (by, "")
    @stroke = Stroke.begin(design.sketch, @tool, spot) catch _ {
      @refusal = "All {Wood.all.size} woods are in use. Grow a piece, or remove one."
      none
    }

    move_to(spot)
  }

  fn move_to(spot: Spot) {
    @cursor = on_gate(spot.cell())
    @is_off_gate = @cursor != spot.cell()
    if edit @stroke is some(current) { current.drag_to(spot) }
    if @pointer is none and @stroke is some(keyed) { save_so_far(keyed) }
    if @stroke?.splits is some(wood) {
      refuse_to_split(wood)
    } else if @stroke is not none {
      @refusal = ""
    }
  }

  fn finish() {
    if @stroke.take() is some(done) { design.replace_sketch(done.sketch) }
  }

  fn take_back() {
    dropped = @stroke.take() else return
    if design.sketch != dropped.start { design.undo_change() }
  }

  fn press(key: KeyEvent) {
    if arrow_key(key.key) is some(way) {
      // A pointer's stroke follows only that pointer.
      if @stroke is none or @pointer is none { move_to(Spot.middle_of(on_gate(@cursor.next(way)))) }
    } else if key.key is " " | "Enter" {
      if key.repeat {} else if @stroke is none {
        begin(Spot.middle_of(@cursor), none)
      } else {
        finish()
      }
    } else if key.key == "Escape" {
      take_back()
    } else {
      return
    }

    key.prevent_default()
  }

  <Stage
    gate={@shown.gate}
    class="carving"
    class.is-pinning={@tool == :pin}
    role="application"
    tabindex="0"
    aria-label="Carving board"
    aria-describedby="carving-keys"
    on.pointerdown={
      if event.button == 0 and (@stroke is none or @pointer is none) {
        begin(spot_under(event), event.id)
      }
    }
    on.pointermove={if @stroke is none or @pointer == event.id { move_to(spot_under(event)) }}
    on.pointerup={if @pointer == event.id { finish() }}
    on.pointercancel={if @pointer == event.id { @stroke = none }}
    on.keydown={press(event)}
    on.blur={@stroke = none}
  >
    for turn, piece in @shown.gate.pieces { <Plank piece={piece} at={home} label="{turn + 1}"/> }
    for cell in @offer?.changed else [] key (cell.x, cell.y) {
      <g class="changed" transform="translate({cell.x} {cell.y})">
        <rect x="0.1" y="0.1" width="0.8" height="0.8" rx="0.14"/>
      </g>
    }
    for pin in @shown.pins key (pin.x, pin.y) { <Pin cell={pin}/> }
    if @offer is none { <FixMarks/> }
    for cell in @stroke?.held_back() else [] key (cell.x, cell.y) {
      <path class="held-back" d="M{cell.x} {cell.y}m.3 .3l.4 .4m0 -.4l-.4 .4"/>
    }
    <rect
      class="cursor"
      class.is-astray={@is_off_gate}
      class.is-down={@stroke is not none}
      x={@cursor.x}
      y={@cursor.y}
      width="1"
      height="1"
      rx="0.14"
    />
  </Stage>
  <p id="carving-keys" class="key-help">
    "Arrows move. Space puts the tool down, and lifts it again. "
    <span aria-live="polite">
      {describe(@shown, @cursor)}
      if @offer?.changed.has(@cursor) == true { " The offer changes this cell." }
    </span>
  </p>
}

// It's in the cell's corner, to keep clear of a peg.
view Pin(cell: Cell) {
  <g class="pin" transform="translate({cell.x} {cell.y})">
    <path d="M.78 .22l-.16 .22"/>
    <circle cx="0.78" cy="0.22" r="0.13"/>
  </g>
}

// No key is held while the tool is down, so the maker may never lift it. Their stroke is saved as
// it goes, and is still one step to undo.
fn save_so_far(keyed: Stroke) {
  if design.sketch == keyed.start {
    design.replace_sketch(keyed.sketch)
  } else {
    design.amend(keyed.sketch)
  }
}

fn spot_under(event: PointerEvent) -> Spot {
  viewport.point_at(design.gate.frame, event.x, event.y, event.width, event.height).spot()
}

fn on_gate(cell: Cell) -> Cell {
  frame = design.gate.frame
  Cell { x: cell.x.clamp(-1, frame.width), y: cell.y.clamp(-1, frame.height) }
}

fn describe(sketch: Sketch, cell: Cell) -> Text {
  (gate, pin) = (sketch.gate, if sketch.pins.has(cell) { ", pinned" } else { "" })
  if gate.frame.is_solid(cell.x, cell.y) { return "On the frame{pin}." }
  if not gate.frame.is_inside(cell.x, cell.y) { return "On an opening{pin}." }
  "Row {cell.y + 1}, column {cell.x + 1}: {gate.wood_at(cell)?.label else "a gap"}{pin}."
}

pub view CarvingTools() {
  <div class="tray tools">
    <div class="segmented" role="group" aria-label="Tool">
      for choice in Tool.all {
        <button aria-pressed={@tool == choice} on.click={(@tool, @refusal) = (choice, "")}>
          match choice {
            :grow => <Icon name={icons.paintbrush}/>
            :new_piece => <Icon name={icons.puzzle}/>
            :chisel => <Icon name={icons.eraser}/>
            :pin => <Icon name={icons.pin}/>
          }
          {label_of(choice)}
        </button>
      }
    </div>
    <button
      class="ghost small"
      disabled={design.sketch.pins.is_empty()}
      on.click={design.replace_sketch(Sketch(design.gate))}
    >
      <Icon name={icons.pin_off}/>"Clear pins"
    </button>
    <p class="hint" class.is-refusal={not @refusal.is_empty()} role="status">
      if not @refusal.is_empty() {
        {@refusal}
      } else if @tool == :pin {
        {hint_for(@tool)}
      } else if finish_state.on_board is not none {
        "This is the offer, with its changes outlined. Flip to yours to go on carving."
      } else if finish_state.offer is not none {
        "This is your own gate. Cutting it will drop the offer."
      } else {
        "{hint_for(@tool)} Click the frame to open or close it."
      }
    </p>
  </div>
}
