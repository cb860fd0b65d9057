// The pieces that are out of the gate. One can be dragged to the stage, or picked up with a click.
import extra/sortable/dragging
import ./hands
import ./hands_on { point_under, turns_by_wood }
import ./stage { Cutout, peg_label }
import ./viewport { Point }

pub view Heap(shows_order: Bool) {
  live gate = hands.bench.gate
  live loose = turns_by_wood(@gate).filter(turn => hands.bench.layout[turn] is none)
  live drag = dragging.drag<Int>(
    on.lift: hands.carry(value, pointer_point()),
    on.follow: if hands.carried is some(held) { hands.carry(held.piece, pointer_point()) },
    on.drop: hands.let_go(),
    on.cancel: hands.put_back(),
  )

  fn pointer_point() -> Point { point_under(@drag.pointer.x, @drag.pointer.y) }

  fn toggle(piece: Int) {
    if hands.carried?.piece == piece { return hands.put_back() }
    hands.pick_up(piece)
    Window.focus("stage")
  }

  <section class="panel">
    <h2>"The heap" <small>{@loose.size.with_noun("piece", "pieces")}</small></h2>
    <div class="heap">
      if @loose.is_empty() { <p>"Pieces land here once they're clear of the frame."</p> }
      for turn in @loose {
        piece = @gate.pieces[turn]
        <button
          id="heap-{piece.wood.name}"
          class="plain"
          data-wood={piece.wood.name}
          aria-label="Pick up {piece.wood.label}"
          aria-pressed={hands.carried?.piece == turn}
          on.pointerdown={@drag.begin(turn, event.handle, on_handle: true)}
          on.click={toggle(turn)}
        >
          <Cutout piece={piece} label={peg_label(piece, turn, shows_order)}/>
        </button>
      }
    </div>
  </section>
}
