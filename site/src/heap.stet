// The pieces that are out of the gate. One can be dragged to the stage, or picked up with a click.
import page
import extra/sortable/dragging
import ./hands_state
import ./hands_view { point_under, turns_by_wood }
import ./stage { Cutout, peg_label }

pub view Heap(shows_order: Bool) {
  live gate = hands_state.bench.gate
  live loose = turns_by_wood(@gate).filter(turn => hands_state.bench.layout[turn] is none)
  live drag = dragging.drag<Int>(
    on.lift: follow(value),
    on.follow: if hands_state.carried is some(held) { follow(held.piece) },
    on.drop: hands_state.let_go(),
    on.cancel: hands_state.put_back(),
  )

  // In a small window, a piece that's over the heap can be within reach of the gate as well.
  fn follow(piece: Int) {
    (x, y) = (@drag.pointer.x, @drag.pointer.y)
    box = page.rect("#heap") else panic("the heap is drawn while a piece is dragged from it")
    is_over_heap = box.x <= x <= box.x + box.width and box.y <= y <= box.y + box.height
    hands_state.carry(piece, point_under(x, y), hold: :dragged(is_over_heap))
  }

  fn toggle(piece: Int) {
    if hands_state.carried?.piece == piece { return hands_state.put_back() }
    hands_state.pick_up(piece)
    Window.focus("stage")
  }

  <section class="panel">
    <h2>"The heap" <small>{@loose.size.with_noun("piece", "pieces")}</small></h2>
    <div id="heap" class="heap">
      if @loose.is_empty() { <p>"Pieces land here once they're clear of the frame."</p> }
      for turn in @loose {
        piece = @gate.pieces[turn]
        <button
          id="heap-{piece.wood.name}"
          class="plain"
          data-wood={piece.wood.name}
          aria-label="Pick up {piece.wood.label}"
          aria-pressed={hands_state.carried?.piece == turn}
          on.pointerdown={@drag.begin(turn, event.handle, on_handle: true)}
          on.click={toggle(turn)}
        >
          <Cutout piece={piece} label={peg_label(piece, turn, shows_order)}/>
        </button>
      }
    </div>
  </section>
}
