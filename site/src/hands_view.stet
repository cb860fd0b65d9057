// The stage, for sliding pieces by hand with a pointer or the keyboard.
import icons { Icon }
import page
import ./gate { Gate }
import ./grid { arrow_key }
import ./hands_state
import ./outline
import ./sliding { home }
import ./stage { Plank, Stage, peg_label }
import ./viewport { Point }

// `hold` is where on the piece the pointer took hold of it.
data Grip { piece: Int, pointer: Int, hold: Point }

// The pieces are listed by wood, since the order of the page would give the secret away.
pub fn turns_by_wood(gate: Gate) -> List<Int> {
  List.filled_by(gate.pieces.size, turn => turn).sorted_by(turn => Int(gate.pieces[turn].wood))
}

// This takes a place in the window, since a drag from the heap begins outside the stage.
pub fn point_under(client_x: F64, client_y: F64) -> Point {
  box = page.rect("#stage") else panic("the stage is drawn whenever a piece can be held")
  viewport.point_at(
    hands_state.bench.gate.frame,
    client_x - box.x,
    client_y - box.y,
    box.width,
    box.height,
  )
}

pub view HandsStage(shows_order: Bool, hinted: Int? = none) {
  var grip: Grip? = none
  live gate = hands_state.bench.gate

  // While a piece is carried, the keys steer it, so Tab stops at the gate and skips the others.
  live is_carrying = hands_state.carried is not none

  task let_go_at_a_fresh_start {
    restart on hands_state.starts

    @grip = none
  }

  fn take_hold(piece: Int, event: PointerEvent) {
    at = hands_state.bench.layout[piece] else return
    if event.button != 0 or @grip is not none or hands_state.carried is not none { return }
    hold = point_under(event.client_x, event.client_y).minus(Point.of(at))
    @grip = Grip { piece, pointer: event.id, hold }
  }

  fn follow(event: PointerEvent) {
    point = point_under(event.client_x, event.client_y)
    if @grip is some(held) and held.pointer == event.id {
      hands_state.pull(held.piece, point.minus(held.hold).nearest_offset())
      if hands_state.bench.layout[held.piece] is none { @grip = none }
    } else if hands_state.carried is some(held) and held.hold is :picked_up {
      hands_state.carry(held.piece, point)
    }
  }

  fn release(event: PointerEvent) {
    if @grip?.pointer == event.id { @grip = none }
  }

  <Stage
    gate={@gate}
    class="handling"
    role="application"
    tabindex={if @is_carrying { 0 } else { -1 }}
    aria-label="The gate"
    aria-describedby="sliding-keys"
    on.pointermove={follow(event)}
    on.pointerup={
      follow(event)
      release(event)
      if hands_state.carried?.hold is some(:picked_up) { hands_state.let_go() }
    }
    on.pointercancel={release(event)}
    on.keydown={steer_carried(event)}
  >
    <g key={hands_state.starts}>
      for turn in turns_by_wood(@gate) {
        piece = @gate.pieces[turn]
        is_in = hands_state.bench.layout[turn] is not none
        <Plank
          piece={piece}
          at={hands_state.shown.places[turn]}
          label={peg_label(piece, turn, shows_order)}
          id="plank-{piece.wood.name}"
          class.is-out={hands_state.shown.layout[turn] is none}
          class.is-active={@grip?.piece == turn}
          role="button"
          tabindex={
            if is_in {
              if @is_carrying { -1 } else { 0 }
            }
          }
          aria-hidden={not is_in}
          aria-label="Slide {piece.wood.label}"
          on.pointerdown={take_hold(turn, event)}
          on.pointermove={}
          on.keydown={slide_by_key(turn, event)}
        />
      }
    </g>
    if hinted is some(turn) and @gate.pieces.get(turn) is some(piece) {
      <path
        class="hinted"
        data-wood={piece.wood.name}
        d={outline.path(piece.shape.cells, 0.1, 0.12)}
      />
    }
  </Stage>
  <InTheAir shows_order={shows_order}/>
  <p id="sliding-keys" class="key-help">
    if hands_state.carried is none {
      "Tab picks a piece, and the arrows slide it."
    } else {
      "Arrows carry it. Enter slides it in, and Escape puts it back."
    }
  </p>
}

fn slide_by_key(piece: Int, key: KeyEvent) {
  way = arrow_key(key.key) else return
  if hands_state.carried is not none { return }
  key.prevent_default()
  hands_state.push(piece, way)
  if hands_state.bench.layout[piece] is none { Window.focus("stage") }
}

fn steer_carried(key: KeyEvent) {
  piece = hands_state.carried?.piece else return
  wood = hands_state.bench.gate.pieces[piece].wood
  if arrow_key(key.key) is some(way) {
    hands_state.carry_further(way)
  } else if key.key is " " | "Enter" {
    if hands_state.entrance is not none {
      hands_state.let_go()
      Window.focus("plank-{wood.name}")
    }
  } else if key.key == "Escape" {
    hands_state.put_back()
    Window.focus("heap-{wood.name}")
  } else {
    return
  }

  key.prevent_default()
}

// The carried piece has a layer of its own, which isn't cut off at the stage's edge.
view InTheAir(shows_order: Bool) {
  held = hands_state.carried else return
  piece = hands_state.bench.gate.pieces[held.piece]

  <svg
    class="stage air"
    viewBox={viewport.view_box(hands_state.bench.gate.frame)}
    aria-hidden="true"
  >
    <g
      class="carried"
      class.is-lined-up={hands_state.entrance is not none}
      transform="translate({held.at.x} {held.at.y})"
    >
      <Plank piece={piece} at={home} label={peg_label(piece, held.piece, shows_order)}/>
    </g>
    if hands_state.entrance is some(found) {
      <path
        class="landing"
        transform="translate({found.end.x} {found.end.y})"
        d={outline.path(piece.shape.cells, 0.05, 0.14)}
      />
    }
  </svg>
}

pub view HandsTray(progress: Str, on.restart) {
  <div class="tray">
    <button on.click={on.restart()}><Icon name={icons.rotate_ccw}/>"Start over"</button>
    <p class="hint" role="status">{hands_state.remark else progress}</p>
  </div>
}
