// The maker's screen.
import icons { Icon }
import widgets/shortcuts
import widgets/tabs
import ./advice { dismantling_progress }
import ./bench { Bench }
import ./carving_view { CarvingBoard, CarvingTools }
import ./design
import ./finish_state
import ./finish_view { FinishBar }
import ./fix_state
import ./fix_view { FixList }
import ./gallery { Gallery }
import ./hands_state
import ./hands_view { HandsStage, HandsTray }
import ./heap { Heap }
import ./inspection
import ./order_list { OrderList }
import ./player { MoveList, PlayerControls, PlayerStage }
import ./size_controls { SizeControls }
import ./verdict_card { VerdictCard }

table Mode | label: Str {
  carve    | "Carve"
  watch    | "Watch"
  handle   | "Slide by hand"
}

type Command = undo | redo

const commands: List<shortcuts.Command<Command>> = [
  shortcuts.Command { id: :undo, label: "Undo", keys: "mod+z" },
  shortcuts.Command { id: :redo, label: "Redo", keys: "mod+shift+z" },
]

var listener = shortcuts.Listener()

pub fn hear_shortcut(key: KeyEvent) {
  match @listener.press(key, commands) else return {
    :undo => design.undo_change()
    :redo => design.redo_change()
  }
}

pub view Workshop() {
  var mode = Mode.carve

  // Whatever was being watched or slid is out of date once the gate has changed.
  task return_to_carving {
    restart on design.gate

    @mode = :carve
  }

  fn switch_to(chosen: Mode) {
    if chosen == :watch {
      replay = inspection.demonstration else return
      player.start(replay, hooked_piece: inspection.finding?.verdict.hooked_piece())
    }

    if chosen == :handle { hands_state.start(Bench.assembled(design.gate)) }
    @mode = chosen
    Window.scroll_into_view("easel")
  }

  fn show_finishing() {
    switch_to(:carve)
    finish_state.flip(false)
    Window.focus("finish")

    // The focus may have scrolled the board off the top of a short screen.
    Window.scroll_into_view("stage")
  }

  <Masthead/>
  <main class="room">
    <div id="easel" class="easel">
      <tabs.Tabs
        id="mode"
        class="modes"
        aria-label="Mode"
        items={Mode.all}
        selected={@mode}
        disabled={if inspection.demonstration is none { [Int(Mode.watch)] } else { [] }}
        on.select={if value != @mode { switch_to(value) }}
      >
        view label(choice) { {choice.label} }
      </tabs.Tabs>
      <tabs.Panel id="mode" class="easel-face">
        match @mode {
          :carve => {
            <div class="scene"><CarvingBoard/></div>
            <FinishBar is_under_board={true}/>
            <CarvingTools/>
          }
          :watch => {
            <div class="scene"><PlayerStage/></div>
            <PlayerControls/>
          }
          :handle => {
            <div class="scene"><HandsStage shows_order={true}/></div>
            <HandsTray
              progress={dismantling_progress(hands_state.bench)}
              on.restart={switch_to(:handle)}
            />
          }
        }
        if @mode != :carve {
          <FinishBar is_under_board={false} on.look={show_finishing()}/>
        }
      </tabs.Panel>
    </div>
    <aside class="notes">
      <VerdictCard
        on.watch={switch_to(:watch)}
        on.fix={
          switch_to(:carve)
          fix_state.ask()
        }
        on.finish={
          finish_state.ask()
          show_finishing()
        }
      />
      match @mode {
        :carve => {
          <FixList/>
          <OrderList/>
        }
        :watch => <MoveList/>
        :handle => <Heap shows_order={true}/>
      }
    </aside>
    if @mode == :carve { <SizeControls/> }
  </main>
}

view Masthead() {
  <header class="masthead">
    <hgroup>
      <h1>"Cut a Puzzle Gate"</h1>
      <p>"Carve it so that it only slides apart in your secret order."</p>
    </hgroup>
    <div class="row">
      <button
        class="ghost icon"
        aria-label="Undo"
        data-tip="Undo"
        disabled={not design.can_undo}
        on.click={design.undo_change()}
      >
        <Icon name={icons.undo_2}/>
      </button>
      <button
        class="ghost icon"
        aria-label="Redo"
        data-tip="Redo"
        disabled={not design.can_redo}
        on.click={design.redo_change()}
      >
        <Icon name={icons.redo_2}/>
      </button>
      <Gallery/>
    </div>
  </header>
}
