// Runs "Finish it for me" when it's asked for, and holds what it offers.
import worker
import ./background { Latest }
import ./design
import ./finish_rules { Finisher, Progress }
import ./offer { Offer, Request }

pub var may_reorder = false

live request = Request { sketch: design.sketch, may_reorder: @may_reorder }

// Its answer comes in many reports, and the first is an empty one that's made at the asking.
var latest = Latest<Request, Progress>()

// This is none as soon as the request has changed, so an offer is never for another sketch.
pub live progress = @latest.answer_to(@request)

pub live is_looking = @progress?.is_over == false
pub live offer: Offer? = if @is_looking { none } else { @progress?.best }

var shows_mine = false

// The offer, unless the board has been flipped to the maker's own gate.
pub live on_board: Offer? = if @shows_mine { none } else { @offer }

// Unlike a verdict or a fix, an offer is forgotten at any change. Undo doesn't bring it back, or
// set the search going again.
task forget {
  restart on @request

  if @progress is none { @latest.forget() }
}

// This can't use `background.run`, since the finisher has to stay in its worker between reports.
task look {
  run while @is_looking

  asked = @request
  if await worker.keep(() => Finisher(asked)) is some(started) {
    var kept = started
    while @is_looking {
      report = await kept.run((edit it) => it.advance())
      @latest.keep(asked, report)
    }
  } else {
    // If the worker can't be loaded, the page does the work between its other jobs.
    var finisher = Finisher(asked)
    while @is_looking {
      @latest.keep(asked, finisher.advance())
      await sleep(10ms)
    }
  }
}

pub fn allow_reordering(is_allowed: Bool) { @may_reorder = is_allowed }

pub fn ask() {
  if not @is_looking { @latest.keep(@request, Progress {}) }
}

pub fn flip(to_mine: Bool) { @shows_mine = to_mine }

pub fn stop() {
  so_far = @progress else return
  @latest.keep(@request, Progress { ..so_far, is_over: true })
}

pub fn use_offer() { design.replace_with(@offer?.gate else return) }

pub fn drop_offer() { @latest.forget() }
