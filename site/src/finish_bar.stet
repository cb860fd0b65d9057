// The controls for "Finish it for me".
import icons { Icon }
import ./design
import ./finishes
import ./wording

pub view FinishButton(on.finish) {
  <div class="row finish-row">
    <button on.click={on.finish()}><Icon name={icons.hammer}/>"Finish it for me"</button>
    <label>
      <input
        type="checkbox"
        checked={finishes.may_reorder}
        on.change={finishes.allow_reordering(checked)}
      />
      "It may change my order"
    </label>
  </div>
}

// This goes right under the board, so that a phone shows the two together.
pub view FinishBar() {
  progress = finishes.progress else return

  // The focus comes here when the button that had it goes.
  <section id="finish" class="finish" aria-label="Finishing" tabindex="-1">
    <p role="status">
      if finishes.is_looking {
        {wording.best_so_far(progress.best)}
      } else if finishes.offer is some(offer) {
        {wording.describe_offer(offer)}
      } else {
        {wording.no_offer(not design.sketch.pins.is_empty(), finishes.may_reorder)}
      }
    </p>
    <div class="row">
      if finishes.is_looking {
        <progress aria-label="How far it has got" max="100" value={progress.percent}></progress>
        <button on.click={finishes.stop()}>"Stop"</button>
      } else if finishes.offer is not none {
        <button class="primary" on.click={finishes.use_offer()}>"Use it"</button>
        <button on.click={finishes.drop_offer()}>"Keep mine"</button>
      } else {
        <button on.click={finishes.drop_offer()}>"Close"</button>
      }
    </div>
  </section>
}
