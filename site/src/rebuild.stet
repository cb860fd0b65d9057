// The friend's screen: an empty frame, and a heap of parts to fit back into it.
import icons { Icon }
import ./bench { Bench }
import ./gate { Gate }
import ./hands
import ./hands_on { HandsStage, Heap }
import ./link
import ./sliding { count_out }

pub view Rebuild(token: Str) {
  <header class="masthead">
    <hgroup>
      <h1>"Rebuild the Puzzle Gate"</h1>
      <p>"Someone has carved this for you, and taken it apart."</p>
    </hgroup>
    <a class="button" href="./"><Icon name={icons.pencil_ruler}/>"Carve your own"</a>
  </header>
  if link.gate_in(token) is some(gate) {
    <Puzzle key={token} gate={gate}/>
  } else {
    <main class="empty">
      <h2>"This link has no gate in it"</h2>
      <p>"It may have been cut short on its way. Ask for it again, or carve your own."</p>
    </main>
  }
}

view Puzzle(gate: Gate) {
  // This waits for the drawing, so that the last piece is seen to go home.
  live is_done = hands.shown.gate == gate and hands.shown.is_whole()

  task tip_out { start_over() }

  fn start_over() { hands.start(Bench.heaped(gate)) }

  <main class="room">
    <div id="easel" class="easel">
      <div class="scene" class.is-open={@is_done} inert={@is_done}>
        <HandsStage shows_order={false}/>
      </div>
      <div class="tray">
        <button on.click={start_over()}><Icon name={icons.rotate_ccw}/>"Start over"</button>
        <p class="hint" role="status">{hands.remark else progress(hands.bench)}</p>
      </div>
    </div>
    <aside class="notes heap-first">
      <section class="verdict" aria-live="polite">
        if @is_done {
          <h2><Icon name={icons.flower_2} class="is-forced"/>"The gate is whole"</h2>
          <p>
            "Every piece is home, and the way into the garden is open. Now carve one to send back."
          </p>
        } else {
          <h2><Icon name={icons.puzzle}/>"Fit it back together"</h2>
          <p>
            "Slide each piece in through an opening, until only the flowers show. The order matters, and pieces may have to step aside."
          </p>
        }
      </section>
      if not @is_done { <Heap shows_order={false}/> }
    </aside>
  </main>
}

fn progress(bench: Bench) -> Text {
  (left, all) = (count_out(bench.layout), bench.layout.size)
  if left == all {
    return "Drag a piece from the heap, and line it up with an opening."
  }

  if left > 0 {
    return "{all - left} of {all} in. Drag a piece in the gate to slide it."
  }

  if bench.is_whole() {
    "All {all} are home."
  } else {
    "All {all} are in. Slide them home, until only the flowers show."
  }
}
