// The friend's screen: an empty frame, and a heap of parts to fit back into it.
import icons { Icon }
import storage
import ./advice { Advice, advise, rebuilding_progress }
import ./background
import ./bench { Bench }
import ./gate { Gate }
import ./hands_state
import ./hands_view { HandsStage, HandsTray }
import ./heap { Heap }
import ./homing { route_home, wood_in_outline }
import ./link
import ./physics { Layout }
import ./player { PlayerControls, PlayerStage }
import ./replay { Replay }
import ./search { Verdict, deep_limit, examine }
import ./stage { Miniature }

const instructions = "Slide each piece in through an opening, until only the flowers show. The order matters, and pieces may have to step aside."

pub view Rebuild(token: Str) {
  <header class="masthead">
    <hgroup>
      <h1>"Rebuild the Puzzle Gate"</h1>
      <p>"Someone has carved this for you, and taken it apart."</p>
    </hgroup>
    <a class="button" href="./" aria-label="Carve your own">
      <Icon name={icons.pencil_ruler}/><span class="wide-only">"Carve your own"</span>
    </a>
  </header>
  if link.gate_in(token) is some(gate) {
    <Puzzle key={token} gate={gate}/>
  } else {
    <main class="empty">
      <h2>"This link has no gate in it"</h2>
      <p>"It may have been cut short on its way. Ask for it again, or carve your own."</p>
    </main>
  }
}

view Puzzle(gate: Gate) {
  // Anyone can write a link, so the gate is searched again here before any advice is given.
  var verdict: Verdict? = none
  var advice: Advice? = none
  var is_watching = false

  // The piece that "Put it there" is finding a route for.
  var putting: Int? = none
  live is_thinking = give_hint.running or @putting is not none

  // This waits for the drawing, so that the last piece is seen to go home.
  live is_done = hands_state.bench.gate == gate
    and hands_state.bench.is_whole()
    and hands_state.shown == hands_state.bench

  // Only this view has the try, so nothing that the maker does by hand can reach it.
  live saved_try = storage.slot<Layout>("try/{link.token_for(gate)}", [])

  // Only a move or a fresh start is saved, so a tab that's just looked at undoes no other's work.
  task keep_try {
    hands_state.start(Bench.of(gate, @saved_try.value) else Bench.heaped(gate))
    loop {
      last = (hands_state.bench.layout, hands_state.starts)
      await until (hands_state.bench.layout, hands_state.starts) != last
      @saved_try.set(hands_state.bench.layout)
    }
  }

  task inspect {
    linked = gate
    @verdict = (await background.run(() => examine(linked, deep_limit))).verdict
  }

  action give_hint() {
    skip if running

    bench = hands_state.bench
    @advice = await background.run(() => advise(bench))
  }

  // A hint holds until a piece goes in or comes out.
  task forget_advice {
    restart on hands_state.bench.layout.map(place => place is none), hands_state.starts, @is_done

    drop_advice()
  }

  fn drop_advice() {
    give_hint.stop()
    (@advice, @putting) = (none, none)
  }

  fn put_it_there() {
    hands_state.put_back()
    @putting = @advice?.piece
  }

  // This is a task, since an action would outlive the view and could move another gate's piece.
  task put_in {
    restart on @putting, hands_state.bench

    piece = @putting else return
    bench = hands_state.bench
    if wood_in_outline(bench, piece) is some(wood) {
      return refuse("{wood.label} is lying in the outline. Slide it aside first.")
    }

    found = await background.run(() => route_home(bench, piece))
    name = gate.pieces[piece].wood.label
    route = found else return refuse("{name} can't slide there as the others lie. Move them first.")
    hands_state.bring_home(piece, route)
    drop_advice()
    if not hands_state.bench.is_whole() { Window.focus("hint") }
  }

  fn refuse(why: Str) {
    hands_state.refuse(why)
    @putting = none
  }

  fn watch(solution: Replay) {
    hands_state.put_back()
    player.start(solution, backward: true)
    @is_watching = true
    Window.scroll_into_view("easel")
  }

  <main class="room">
    <div id="easel" class="easel">
      if @is_watching {
        <div class="scene"><PlayerStage/></div>
        <PlayerControls/>
      } else {
        <div class="scene" class.is-open={@is_done} inert={@is_done}>
          <HandsStage shows_order={false} hinted={@advice?.piece}/>
        </div>
        <HandsTray
          progress={rebuilding_progress(hands_state.bench)}
          on.restart={hands_state.start(Bench.heaped(gate))}
        />
      }
    </div>
    <aside class="notes heap-first">
      <section class="verdict" aria-live="polite">
        if @is_watching {
          <Watching on.leave={@is_watching = false}/>
        } else if @is_done {
          <Congratulations/>
        } else {
          <Help
            text={if @is_thinking { "Thinking…" } else { @advice?.text else instructions }}
            verdict={@verdict}
            can_put={@advice?.can_put == true and not give_hint.running}
            on.hint={give_hint()}
            on.put={put_it_there()}
            on.watch={watch(value)}
          />
        }
      </section>
      if @is_done {
        <Miniature gate={gate}/>
      } else if not @is_watching {
        <Heap shows_order={false}/>
      }
    </aside>
  </main>
}

view Help(text: Str, verdict: Verdict?, can_put: Bool, on.hint, on.put, on.watch: Replay) {
  <h2><Icon name={icons.puzzle}/>"Fit it back together"</h2>
  <p>{text}</p>
  if verdict is some(:forced(solution)) {
    <div class="row">
      <button id="hint" on.click={on.hint()}><Icon name={icons.lightbulb}/>"Hint"</button>
      <button on.click={on.watch(solution)}><Icon name={icons.play}/>"Show me how"</button>
      if can_put {
        <button on.click={on.put()}><Icon name={icons.hand_helping}/>"Put it there"</button>
      }
    </div>
  } else if verdict is not none {
    <p class="warning">
      "The search couldn't show that this gate is sound, so it may not go together."
    </p>
  }
}

view Watching(on.leave) {
  <h2><Icon name={icons.eye}/>"How it goes together"</h2>
  <p>"Your own try is kept just as you left it."</p>
  <div class="row"><button class="primary" on.click={on.leave()}>"Back to my try"</button></div>
}

view Congratulations() {
  <h2><Icon name={icons.flower_2} class="is-forced"/>"The gate is whole"</h2>
  <p>"Every piece is home, and the way into the garden is open."</p>
  <div class="row"><a class="button primary" href="./">"Carve one to send back"</a></div>
}
