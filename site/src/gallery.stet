// A button that offers gates to start from.
import icons { Icon }
import widgets/dialog
import ./design
import ./gate { Gate }
import ./patterns { Pattern }
import ./search { examine, quick_limit }
import ./sketch { Sketch }
import ./stage { Miniature }

pub view Gallery() {
  var is_open = false

  fn pick(gate: Gate) {
    design.replace_sketch(Sketch(gate))
    @is_open = false
  }

  <button aria-label="New gate" on.click={@is_open = true}>
    <Icon name={icons.layout_grid}/><span class="wide-only">"New gate"</span>
  </button>
  if @is_open {
    <dialog.Dialog class="gallery" aria-label="New gate" on.close={@is_open = false}>
      <h2>"Start a new gate"</h2>
      <p>"It takes the place of yours, which Undo brings back until you leave the page."</p>
      <ul>
        <Choice title="Empty frame" gate={Gate.blank(5, 5)} on.pick={pick(value)}/>
        for pattern in Pattern.all {
          <Choice title={pattern.title} gate={pattern.gate()} on.pick={pick(value)}/>
        }
      </ul>
      <footer><button on.click={@is_open = false}>"Cancel"</button></footer>
    </dialog.Dialog>
  }
}

view Choice(title: Str, gate: Gate, on.pick: Gate) {
  <li>
    <button class="plain" aria-label={title} on.click={on.pick(gate)}>
      <Miniature gate={gate}/>
      <strong>{title}</strong>
      <small class="muted">{summary(gate)}</small>
    </button>
  </li>
}

fn summary(gate: Gate) -> Text {
  if gate.pieces.is_empty() { return "All your own" }
  match examine(gate, quick_limit).verdict {
    :forced(replay) => "{gate.pieces.size} pieces, {replay.slides().size} slides"
    else => "Needs mending"
  }
}
