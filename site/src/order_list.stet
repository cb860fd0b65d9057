// The secret order, which the maker rearranges.
import icons { Icon }
import extra/sortable { Sortable }
import ./carving_rules
import ./design
import ./stage { Cutout }

pub view OrderList() {
  <section class="panel">
    <h2>"Your secret order" <small>"Drag to rearrange"</small></h2>
    if design.gate.pieces.is_empty() {
      <p class="muted">"Each piece that you cut is listed here."</p>
    }
    <Sortable
      class="order"
      items={design.gate.pieces}
      id={piece => piece.wood}
      name={piece => piece.wood.label}
      label="Secret order"
      on.move={design.replace_with(carving_rules.reorder(design.gate, value.id, value.to.index))}
    >
      view row(piece) {
        turn = design.gate.turn_of(piece.wood) else return
        <span class="turn">"{turn + 1}"</span>
        <Cutout piece={piece}/>
        <span class="wood-name">{piece.wood.label}</span>
        <button
          class="ghost icon small"
          aria-label="Remove {piece.wood.label}"
          on.click={design.replace_with(carving_rules.remove(design.gate, piece.wood))}
        >
          <Icon name={icons.x}/>
        </button>
      }
    </Sortable>
  </section>
}
