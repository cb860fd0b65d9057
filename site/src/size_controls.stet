// The buttons that make the gate wider, narrower, taller or shorter.
import icons { Icon }
import ./carving_state
import ./design
import ./gate { Side }

pub view SizeControls() {
  live width = design.gate.frame.width
  live height = design.gate.frame.height

  <div class="sizes">
    <Stepper
      name="Width"
      size={@width}
      less="Narrower"
      more="Wider"
      on.pick={resize(value, @height)}
    />
    <Stepper
      name="Height"
      size={@height}
      less="Shorter"
      more="Taller"
      on.pick={resize(@width, value)}
    />
  </div>
}

fn resize(width: Side, height: Side) {
  resized = design.sketch.resized(width, height) catch refusal {
    carving_state.refuse_to_split(refusal.wood)
    return
  }

  design.replace_sketch(resized)
}

view Stepper(name: Str, size: Side, less: Str, more: Str, on.pick: Side) {
  fn step(by: Int) { on.pick(Side.of(size + by) else return) }

  <div role="group" aria-label={name}>
    <span class="muted">{name}</span>
    <button
      class="icon small"
      aria-label={less}
      disabled={Side.of(size - 1) is none}
      on.click={step(-1)}
    >
      <Icon name={icons.minus}/>
    </button>
    <output>"{size}"</output>
    <button
      class="icon small"
      aria-label={more}
      disabled={Side.of(size + 1) is none}
      on.click={step(1)}
    >
      <Icon name={icons.plus}/>
    </button>
  </div>
}
