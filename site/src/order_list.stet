// The secret order, which the maker rearranges, and the size of the gate.
import icons { Icon }
import extra/sortable { Sortable }
import ./carving_rules
import ./carving_view
import ./design
import ./gate { Side }
import ./stage { Cutout }

pub view OrderList() {
  <section class="panel">
    <h2>"Your secret order" <small>"Drag to rearrange"</small></h2>
    if design.gate.pieces.is_empty() {
      <p class="muted">"Each piece that you cut is listed here."</p>
    }
    <Sortable
      class="order"
      items={design.gate.pieces}
      id={piece => piece.wood}
      name={piece => piece.wood.label}
      label="Secret order"
      on.move={design.replace_with(carving_rules.reorder(design.gate, value.id, value.to.index))}
    >
      view row(piece) {
        turn = design.gate.turn_of(piece.wood) else return
        <span class="turn">"{turn + 1}"</span>
        <Cutout piece={piece}/>
        <span class="wood-name">{piece.wood.label}</span>
        <button
          class="ghost icon small"
          aria-label="Remove {piece.wood.label}"
          on.click={design.replace_with(carving_rules.remove(design.gate, piece.wood))}
        >
          <Icon name={icons.x}/>
        </button>
      }
    </Sortable>
  </section>
}

pub view SizeControls() {
  live width = design.gate.frame.width
  live height = design.gate.frame.height

  <div class="sizes">
    <Stepper
      name="Width"
      size={@width}
      less="Narrower"
      more="Wider"
      on.pick={resize(value, @height)}
    />
    <Stepper
      name="Height"
      size={@height}
      less="Shorter"
      more="Taller"
      on.pick={resize(@width, value)}
    />
  </div>
}

fn resize(width: Side, height: Side) {
  resized = design.sketch.resized(width, height) catch refusal {
    carving_view.refuse_to_split(refusal.wood)
    return
  }

  design.replace_sketch(resized)
}

view Stepper(name: Str, size: Side, less: Str, more: Str, on.pick: Side) {
  fn step(by: Int) { on.pick(Side.of(size + by) else return) }

  <div role="group" aria-label={name}>
    <span class="muted">{name}</span>
    <button
      class="icon small"
      aria-label={less}
      disabled={Side.of(size - 1) is none}
      on.click={step(-1)}
    >
      <Icon name={icons.minus}/>
    </button>
    <output>"{size}"</output>
    <button
      class="icon small"
      aria-label={more}
      disabled={Side.of(size + 1) is none}
      on.click={step(1)}
    >
      <Icon name={icons.plus}/>
    </button>
  </div>
}
