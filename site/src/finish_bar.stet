// The controls for "Finish it for me".
import icons { Icon }
import ./design
import ./finishes
import ./wording

pub view FinishButton(on.finish) {
  <div class="row finish-row">
    <button on.click={on.finish()}><Icon name={icons.hammer}/>"Finish it for me"</button>
    <label>
      <input
        type="checkbox"
        checked={finishes.may_reorder}
        on.change={finishes.allow_reordering(checked)}
      />
      "It may change my order"
    </label>
  </div>
}

// This goes right under the board, so that a phone shows the two together. The other modes only
// show the maker's own gate, so there it leads back to the board.
pub view FinishBar(is_under_board: Bool, on.look) {
  progress = finishes.progress else return

  // The focus comes here when the button that had it goes.
  <section id="finish" class="finish" aria-label="Finishing" tabindex="-1">
    <p role="status">
      if finishes.is_looking {
        {wording.best_so_far(progress.best)}
      } else if finishes.offer is some(offer) {
        {wording.describe_offer(offer)}
      } else {
        {wording.no_offer(not design.sketch.pins.is_empty(), finishes.may_reorder)}
      }
    </p>
    <div class="row">
      if finishes.is_looking {
        // A press on Stop that comes just too late mustn't land on a button that drops the offer.
        <button on.click={finishes.stop()}>"Stop"</button>
        <progress aria-label="How far it has got" max="100" value={progress.percent}></progress>
      } else if finishes.offer is not none and not is_under_board {
        <button on.click={on.look()}>"See the offer"</button>
      } else if finishes.offer is not none {
        <div class="segmented" role="group" aria-label="Gate on the board">
          <button aria-pressed={finishes.on_board is not none} on.click={finishes.flip(false)}>
            "Offer"
          </button>
          <button aria-pressed={finishes.on_board is none} on.click={finishes.flip(true)}>
            "Mine"
          </button>
        </div>
        <button class="primary" on.click={finishes.use_offer()}>"Use it"</button>
        <button on.click={finishes.drop_offer()}>"Keep mine"</button>
      } else {
        <button on.click={finishes.drop_offer()}>"Close"</button>
      }
    </div>
  </section>
}
