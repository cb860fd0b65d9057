// The controls for "Finish it for me".
import icons { Icon }
import ./design
import ./finish_state
import ./wording

pub view FinishButton(on.finish) {
  <div class="row finish-row">
    <button on.click={on.finish()}><Icon name={icons.hammer}/>"Finish it for me"</button>
    <label>
      <input
        type="checkbox"
        checked={finish_state.may_reorder}
        on.change={finish_state.allow_reordering(checked)}
      />
      "It may change my order"
    </label>
  </div>
}

// This goes right under the board, so that a phone shows the two together. The other modes only
// show the maker's own gate, so there it leads back to the board.
pub view FinishBar(is_under_board: Bool, on.look) {
  progress = finish_state.progress else return

  // The focus comes here when the button that had it goes.
  <section id="finish" class="finish" aria-label="Finishing" tabindex="-1">
    <p role="status">
      if finish_state.is_looking {
        {wording.best_so_far(progress.best)}
      } else if finish_state.offer is some(offer) {
        {wording.describe_offer(offer)}
      } else {
        {wording.no_offer(not design.sketch.pins.is_empty(), finish_state.may_reorder)}
      }
    </p>
    <div class="row">
      if finish_state.is_looking {
        // A press on Stop that comes just too late mustn't land on a button that drops the offer.
        <button on.click={finish_state.stop()}>"Stop"</button>
        <progress aria-label="How far it has got" max="100" value={progress.percent}></progress>
      } else if finish_state.offer is not none and not is_under_board {
        <button on.click={on.look()}>"See the offer"</button>
      } else if finish_state.offer is not none {
        <div class="segmented" role="group" aria-label="Gate on the board">
          <button
            aria-pressed={finish_state.on_board is not none}
            on.click={finish_state.flip(false)}
          >
            "Offer"
          </button>
          <button aria-pressed={finish_state.on_board is none} on.click={finish_state.flip(true)}>
            "Mine"
          </button>
        </div>
        <button class="primary" on.click={finish_state.use_offer()}>"Use it"</button>
        <button on.click={finish_state.drop_offer()}>"Keep mine"</button>
      } else {
        <button on.click={finish_state.drop_offer()}>"Close"</button>
      }
    </div>
  </section>
}
