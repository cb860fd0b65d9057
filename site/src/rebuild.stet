// The friend's screen: an empty frame, and a heap of parts to fit back into it.
import icons { Icon }
import ./advice { Advice, advise }
import ./bench { Bench }
import ./gate { Gate }
import ./hands
import ./hands_on { HandsStage, Heap }
import ./inspection
import ./link
import ./player { PlayerControls, PlayerStage }
import ./replay { Replay }
import ./search { Verdict }
import ./sliding { count_out }

pub view Rebuild(token: Str) {
  <header class="masthead">
    <hgroup>
      <h1>"Rebuild the Puzzle Gate"</h1>
      <p>"Someone has carved this for you, and taken it apart."</p>
    </hgroup>
    <a class="button" href="./"><Icon name={icons.pencil_ruler}/>"Carve your own"</a>
  </header>
  if link.gate_in(token) is some(gate) {
    <Puzzle key={token} gate={gate}/>
  } else {
    <main class="empty">
      <h2>"This link has no gate in it"</h2>
      <p>"It may have been cut short on its way. Ask for it again, or carve your own."</p>
    </main>
  }
}

view Puzzle(gate: Gate) {
  // Anyone can write a link, so the gate is searched again here before any advice is given.
  var verdict: Verdict? = none
  var advice: Advice? = none
  var is_watching = false

  // This waits for the drawing, so that the last piece is seen to go home.
  live is_done = hands.bench.gate == gate and hands.bench.is_whole() and hands.shown == hands.bench

  task set_up {
    start_over()
    @verdict = (await inspection.examine_aside(gate, inspection.deep_limit)).verdict
  }

  task forget_advice {
    restart on count_out(hands.bench.layout)

    @advice = none
  }

  fn start_over() {
    hands.start(Bench.heaped(gate))
    @advice = none
  }

  fn watch(solution: Replay) {
    hands.put_back()
    player.start(solution, backward: true)
    @is_watching = true
    Window.scroll_into_view("easel")
  }

  <main class="room">
    <div id="easel" class="easel">
      if @is_watching {
        <div class="scene"><PlayerStage/></div>
        <PlayerControls/>
      } else {
        <div class="scene" class.is-open={@is_done} inert={@is_done}>
          <HandsStage shows_order={false} hinted={if @is_done { none } else { @advice?.piece }}/>
        </div>
        <div class="tray">
          <button on.click={start_over()}><Icon name={icons.rotate_ccw}/>"Start over"</button>
          <p class="hint" role="status">{hands.remark else progress(hands.bench)}</p>
        </div>
      }
    </div>
    <aside class="notes heap-first">
      <section class="verdict" aria-live="polite">
        if @is_done {
          <h2><Icon name={icons.flower_2} class="is-forced"/>"The gate is whole"</h2>
          <p>
            "Every piece is home, and the way into the garden is open. Now carve one to send back."
          </p>
        } else if @is_watching {
          <h2><Icon name={icons.eye}/>"How it goes together"</h2>
          <p>"Your own try is kept just as you left it."</p>
          <div class="row">
            <button class="primary" autofocus on.click={@is_watching = false}>
              "Back to my try"
            </button>
          </div>
        } else {
          <h2><Icon name={icons.puzzle}/>"Fit it back together"</h2>
          <p>{@advice?.text else instructions}</p>
          if @verdict is some(:forced(solution)) {
            <div class="row">
              <button on.click={@advice = advise(hands.bench)}>
                <Icon name={icons.lightbulb}/>"Hint"
              </button>
              <button on.click={watch(solution)}><Icon name={icons.play}/>"Show me how"</button>
            </div>
          } else if @verdict is not none {
            <p class="warning">
              "The search couldn't show that this gate is sound, so it may not go together."
            </p>
          }
        }
      </section>
      if not @is_done and not @is_watching { <Heap shows_order={false}/> }
    </aside>
  </main>
}

const instructions = "Slide each piece in through an opening, until only the flowers show. The order matters, and pieces may have to step aside."

fn progress(bench: Bench) -> Text {
  (left, all) = (count_out(bench.layout), bench.layout.size)
  if left == all {
    return "Drag a piece from the heap, and line it up with an opening."
  }

  if left > 0 {
    return "{all - left} of {all} in. Drag a piece in the gate to slide it."
  }

  if bench.is_whole() {
    "All {all} are home."
  } else {
    "All {all} are in. Slide them home, until only the flowers show."
  }
}
