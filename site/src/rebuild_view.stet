// The friend's screen: an empty frame, and a heap of parts to fit back into it.
import icons { Icon }
import ./advice { rebuilding_progress }
import ./gate { Gate }
import ./hands_state
import ./hands_view { HandsStage, HandsTray }
import ./heap { Heap }
import ./link
import ./player { PlayerControls, PlayerStage }
import ./rebuild_state { hints, saved_try, second_search }
import ./replay { Replay }
import ./search { Verdict }
import ./stage { Miniature }

const instructions = "Slide each piece in through an opening, until only the flowers show. The order matters, and pieces may have to step aside."

pub view Rebuild(token: Str) {
  <header class="masthead">
    <hgroup>
      <h1>"Rebuild the Puzzle Gate"</h1>
      <p>"Someone has carved this for you, and taken it apart."</p>
    </hgroup>
    <a class="button" href="./" aria-label="Carve your own">
      <Icon name={icons.pencil_ruler}/><span class="wide-only">"Carve your own"</span>
    </a>
  </header>
  if link.gate_in(token) is some(gate) {
    <Puzzle key={token} gate={gate}/>
  } else {
    <main class="empty">
      <h2>"This link has no gate in it"</h2>
      <p>"It may have been cut short on its way. Ask for it again, or carve your own."</p>
    </main>
  }
}

view Puzzle(gate: Gate) {
  var is_watching = false
  live attempt = saved_try(gate)
  live check = second_search(gate)

  // This isn't in Help, which goes while the friend watches, since the hint is there afterward.
  live hint = hints(@attempt.is_done)

  fn watch(solution: Replay) {
    hands_state.put_back()
    player.start(solution, backward: true)
    @is_watching = true
    Window.scroll_into_view("easel")
  }

  <main class="room">
    <div id="easel" class="easel">
      if @is_watching {
        <div class="scene"><PlayerStage/></div>
        <PlayerControls/>
      } else {
        <div class="scene" class.is-open={@attempt.is_done} inert={@attempt.is_done}>
          <HandsStage shows_order={false} hinted={@hint.advice?.piece}/>
        </div>
        <HandsTray
          progress={rebuilding_progress(hands_state.bench)}
          on.restart={@attempt.start_over()}
        />
      }
    </div>
    <aside class="notes heap-first">
      <section class="verdict" aria-live="polite">
        if @is_watching {
          <Watching on.leave={@is_watching = false}/>
        } else if @attempt.is_done {
          <Congratulations/>
        } else {
          <Help hint={@hint} verdict={@check.verdict} on.watch={watch(value)}/>
        }
      </section>
      if @attempt.is_done {
        <Miniature gate={gate}/>
      } else if not @is_watching {
        <Heap shows_order={false}/>
      }
    </aside>
  </main>
}

view Help(hint: hints, verdict: Verdict?, on.watch: Replay) {
  <h2><Icon name={icons.puzzle}/>"Fit it back together"</h2>
  <p>
    {if hint.is_thinking { "Thinking…" } else { hint.advice?.text else instructions }}
  </p>
  if verdict is some(:forced(solution)) {
    <div class="row">
      <button id="hint" on.click={hint.give()}><Icon name={icons.lightbulb}/>"Hint"</button>
      <button on.click={on.watch(solution)}><Icon name={icons.play}/>"Show me how"</button>
      if hint.can_put {
        <button on.click={hint.put_it_there()}>
          <Icon name={icons.hand_helping}/>"Put it there"
        </button>
      }
    </div>
  } else if verdict is not none {
    <p class="warning">
      "The search couldn't show that this gate is sound, so it may not go together."
    </p>
  }
}

view Watching(on.leave) {
  <h2><Icon name={icons.eye}/>"How it goes together"</h2>
  <p>"Your own try is kept just as you left it."</p>
  <div class="row"><button class="primary" on.click={on.leave()}>"Back to my try"</button></div>
}

view Congratulations() {
  <h2><Icon name={icons.flower_2} class="is-forced"/>"The gate is whole"</h2>
  <p>"Every piece is home, and the way into the garden is open."</p>
  <div class="row"><a class="button primary" href="./">"Carve one to send back"</a></div>
}
