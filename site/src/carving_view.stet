// The stage as a carving board, for a pointer or the keyboard, and the tools that go with it.
import icons { Icon }
import ./carving_state { tool_on_board }
import ./design
import ./finish_state
import ./fix_view { FixMarks }
import ./grid { Cell, arrow_key }
import ./line { Spot }
import ./sketch { Sketch }
import ./sliding { home }
import ./stage { Plank, Stage }
import ./stroke { Tool }
import ./viewport

table label_of(tool: Tool) -> Str {
  :grow      => "Grow"
  :new_piece => "New piece"
  :chisel    => "Chisel"
  :pin       => "Pin"
}

table hint_for(tool: Tool) -> Str {
  :grow      => "Drag out of a piece to grow it, or out of a gap to start a new one."
  :new_piece => "Drag anywhere to cut a new piece out of what's there."
  :chisel    => "Drag to cut wood away. Gaps give the pieces room to shuffle."
  :pin       => "Drag to pin the cells that suggestions must leave alone. Start on a pin to unpin."
}

pub view CarvingBoard() {
  live carver = tool_on_board()
  live offer = @carver.offer
  live cursor = @carver.cursor
  live shown = @carver.stroke?.sketch else design.sketch.with_gate(@offer?.gate else design.gate)

  fn hear_key(key: KeyEvent) {
    if arrow_key(key.key) is some(way) {
      @carver.step(way)
    } else if key.key is " " | "Enter" {
      // A key that's held repeats, and would put the tool down and lift it over and over.
      if not key.repeat { @carver.put_down_or_lift() }
    } else if key.key == "Escape" {
      @carver.take_back()
    } else {
      return
    }

    key.prevent_default()
  }

  <Stage
    gate={@shown.gate}
    class="carving"
    class.is-pinning={carving_state.tool == :pin}
    role="application"
    tabindex="0"
    aria-label="Carving board"
    aria-describedby="carving-keys"
    on.pointerdown={
      if event.button == 0 { @carver.put_down(:pointer(event.id), spot_under(event)) }
    }
    on.pointermove={@carver.move_to(:pointer(event.id), spot_under(event))}
    on.pointerup={if @carver.is_held_by(:pointer(event.id)) { @carver.lift() }}
    on.pointercancel={if @carver.is_held_by(:pointer(event.id)) { @carver.abandon() }}
    on.keydown={hear_key(event)}
    on.blur={@carver.abandon()}
  >
    for turn, piece in @shown.gate.pieces { <Plank piece={piece} at={home} label="{turn + 1}"/> }
    for cell in @offer?.changed else [] key (cell.x, cell.y) {
      <g class="changed" transform="translate({cell.x} {cell.y})">
        <rect x="0.1" y="0.1" width="0.8" height="0.8" rx="0.14"/>
      </g>
    }
    for pin in @shown.pins key (pin.x, pin.y) { <Pin cell={pin}/> }
    if @offer is none { <FixMarks/> }
    for cell in @carver.stroke?.held_back() else [] key (cell.x, cell.y) {
      <path class="held-back" d="M{cell.x} {cell.y}m.3 .3l.4 .4m0 -.4l-.4 .4"/>
    }
    <rect
      class="cursor"
      class.is-astray={@carver.is_off_gate}
      class.is-down={@carver.stroke is not none}
      x={@cursor.x}
      y={@cursor.y}
      width="1"
      height="1"
      rx="0.14"
    />
  </Stage>
  <p id="carving-keys" class="key-help">
    "Arrows move. Space puts the tool down, and lifts it again. "
    <span aria-live="polite">
      {describe(@shown, @cursor)}
      if @offer?.changed.has(@cursor) == true { " The offer changes this cell." }
    </span>
  </p>
}

// It's in the cell's corner, to keep clear of a peg.
view Pin(cell: Cell) {
  <g class="pin" transform="translate({cell.x} {cell.y})">
    <path d="M.78 .22l-.16 .22"/>
    <circle cx="0.78" cy="0.22" r="0.13"/>
  </g>
}

fn spot_under(event: PointerEvent) -> Spot {
  viewport.point_at(design.gate.frame, event.x, event.y, event.width, event.height).spot()
}

fn describe(sketch: Sketch, cell: Cell) -> Text {
  (gate, pin) = (sketch.gate, if sketch.pins.has(cell) { ", pinned" } else { "" })
  if gate.frame.is_solid(cell.x, cell.y) { return "On the frame{pin}." }
  if not gate.frame.is_inside(cell.x, cell.y) { return "On an opening{pin}." }
  "Row {cell.y + 1}, column {cell.x + 1}: {gate.wood_at(cell)?.label else "a gap"}{pin}."
}

pub view CarvingTools() {
  <div class="tray tools">
    <div class="segmented" role="group" aria-label="Tool">
      for choice in Tool.all {
        <button aria-pressed={carving_state.tool == choice} on.click={carving_state.choose(choice)}>
          match choice {
            :grow => <Icon name={icons.paintbrush}/>
            :new_piece => <Icon name={icons.puzzle}/>
            :chisel => <Icon name={icons.eraser}/>
            :pin => <Icon name={icons.pin}/>
          }
          {label_of(choice)}
        </button>
      }
    </div>
    <button
      class="ghost small"
      disabled={design.sketch.pins.is_empty()}
      on.click={design.replace_sketch(Sketch(design.gate))}
    >
      <Icon name={icons.pin_off}/>"Clear pins"
    </button>
    <p class="hint" class.is-refusal={not carving_state.refusal.is_empty()} role="status">
      if not carving_state.refusal.is_empty() {
        {carving_state.refusal}
      } else if carving_state.tool == :pin {
        {hint_for(carving_state.tool)}
      } else if finish_state.on_board is not none {
        "This is the offer, with its changes outlined. Flip to yours to go on carving."
      } else if finish_state.offer is not none {
        "This is your own gate. Cutting it will drop the offer."
      } else {
        "{hint_for(carving_state.tool)} Click the frame to open or close it."
      }
    </p>
  </div>
}
