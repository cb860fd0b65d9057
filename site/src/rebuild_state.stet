// The jobs behind a friend's screen. Each is a helper, so it only lasts while its link is open.
import storage
import ./advice { Advice, advise }
import ./background
import ./bench { Bench }
import ./gate { Gate }
import ./hands_state
import ./homing { route_home, wood_in_outline }
import ./link
import ./physics { Layout }
import ./search { Verdict, deep_limit, examine }

// Puts the friend's saved try in their hands, and saves it as it changes.
pub helper saved_try(gate: Gate) {
  // Only this helper has the slot, so nothing that the maker does by hand can reach it.
  live saved = storage.slot<Layout>("try/{link.token_for(gate)}", [])

  // This waits for the drawing, so that the last piece is seen to go home.
  pub live is_done = hands_state.bench.gate == gate
    and hands_state.bench.is_whole()
    and hands_state.shown == hands_state.bench

  // Only a move or a fresh start is saved, so a tab that's just looked at undoes no other's work.
  task keep {
    hands_state.start(Bench.of(gate, @saved.value) else Bench.heaped(gate))
    loop {
      last = (hands_state.bench.layout, hands_state.starts)
      await until (hands_state.bench.layout, hands_state.starts) != last
      @saved.set(hands_state.bench.layout)
    }
  }

  pub fn start_over() { hands_state.start(Bench.heaped(gate)) }
}

// Anyone can write a link, so its gate is searched again before any advice is given.
pub helper second_search(gate: Gate) {
  pub var verdict: Verdict? = none

  task inspect {
    // A worker can't read a helper's parameter, only a local.
    linked = gate
    @verdict = (await background.run(() => examine(linked, deep_limit))).verdict
  }
}

// The hint that's on show, and its "Put it there".
pub helper hints(is_done: Bool) {
  pub var advice: Advice? = none

  // A hint holds until a piece goes in or comes out. Tasks are checked in the order written, so
  // this calls off the putting before that can look for a route again.
  task forget {
    restart on hands_state.bench.layout.map(place => place is none), hands_state.starts, is_done

    drop()
  }

  live putting = putting_home(on.home: drop())
  pub live is_thinking = give.running or @putting.piece is not none
  pub live can_put = @advice?.can_put == true and not give.running

  pub action give() {
    skip if running

    bench = hands_state.bench
    @advice = await background.run(() => advise(bench))
  }

  pub fn put_it_there() { @putting.begin(@advice?.piece else return) }

  fn drop() {
    give.stop()
    @putting.call_off()
    @advice = none
  }
}

// Finds slides that bring one piece home and makes them, or says why it can't.
helper putting_home(on.home) {
  // The piece that it's finding a route for.
  pub var piece: Int? = none

  pub fn begin(chosen: Int) {
    hands_state.put_back()
    @piece = chosen
  }

  pub fn call_off() { @piece = none }

  // This is a task, since an action would outlive the link and could move another gate's piece.
  task put_in {
    restart on @piece, hands_state.bench

    chosen = @piece else return
    bench = hands_state.bench
    if wood_in_outline(bench, chosen) is some(wood) {
      return refuse("{wood.label} is lying in the outline. Slide it aside first.")
    }

    found = await background.run(() => route_home(bench, chosen))
    name = bench.gate.pieces[chosen].wood.label
    route = found else return refuse("{name} can't slide there as the others lie. Move them first.")
    hands_state.bring_home(chosen, route)
    @piece = none
    on.home()

    // The button that had the focus goes with the hint.
    if not hands_state.bench.is_whole() { Window.focus("hint") }
  }

  fn refuse(why: Str) {
    hands_state.refuse(why)
    @piece = none
  }
}
