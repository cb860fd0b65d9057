// The maker's screen.
import icons { Icon }
import widgets/shortcuts
import ./carver { CarvingBoard, CarvingTools }
import ./design
import ./order_list { OrderList, SizeControls }
import ./verdict_card { VerdictCard }

type Command = undo | redo

const commands: List<shortcuts.Command<Command>> = [
  shortcuts.Command { id: :undo, label: "Undo", keys: "mod+z" },
  shortcuts.Command { id: :redo, label: "Redo", keys: "mod+shift+z" },
]

var listener = shortcuts.Listener()

pub fn hear_shortcut(key: KeyEvent) {
  match @listener.press(key, commands) else return {
    :undo => design.undo_change()
    :redo => design.redo_change()
  }
}

pub view Workshop() {
  <header class="masthead">
    <hgroup>
      <h1>"Cut a Puzzle Gate"</h1>
      <p>"Carve it so that it only slides apart in your secret order."</p>
    </hgroup>
    <div class="row">
      <button
        class="ghost icon"
        aria-label="Undo"
        data-tip="Undo"
        disabled={not design.can_undo}
        on.click={design.undo_change()}
      >
        <Icon name={icons.undo_2}/>
      </button>
      <button
        class="ghost icon"
        aria-label="Redo"
        data-tip="Redo"
        disabled={not design.can_redo}
        on.click={design.redo_change()}
      >
        <Icon name={icons.redo_2}/>
      </button>
    </div>
  </header>
  <main class="room">
    <div class="easel">
      <div class="scene"><CarvingBoard/></div>
      <CarvingTools/>
    </div>
    <aside class="notes">
      <VerdictCard/>
      <OrderList/>
      <SizeControls/>
    </aside>
  </main>
}
