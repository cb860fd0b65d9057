// Runs "Finish it for me" off the page's own thread, and holds what it offers.
import worker
import ./design
import ./finish_rules { Finisher, Progress }
import ./offer { Offer, Request }

pub var may_reorder = false

live request = Request { sketch: design.sketch, may_reorder: @may_reorder }

data Attempt { request: Request, progress: Progress }

var attempt: Attempt? = none

// This is none as soon as the request has changed, so an offer is never for another sketch.
pub live progress: Progress? = if @attempt is some(last) and last.request == @request {
  last.progress
} else {
  none
}

pub live is_looking = @progress?.is_over == false
pub live offer: Offer? = if @is_looking { none } else { @progress?.best }

var shows_mine = false

// The offer, unless the board has been flipped to the maker's own gate.
pub live on_board: Offer? = if @shows_mine { none } else { @offer }

// Undo doesn't bring an offer back, or set the search going again.
task forget {
  restart on @request

  if @progress is none { @attempt = none }
}

task look {
  run while @is_looking

  asked = @request
  if await worker.keep(() => Finisher(asked)) is some(started) {
    var kept = started
    while @is_looking { report(asked, await kept.run((edit it) => it.advance())) }
  } else {
    // If the worker can't be loaded, the page does the work between its other jobs.
    var finisher = Finisher(asked)
    while @is_looking {
      report(asked, finisher.advance())
      await sleep(10ms)
    }
  }
}

fn report(asked: Request, latest: Progress) {
  @attempt = Attempt { request: asked, progress: latest }
}

pub fn allow_reordering(is_allowed: Bool) { @may_reorder = is_allowed }

pub fn ask() {
  if not @is_looking { report(@request, Progress {}) }
}

pub fn flip(to_mine: Bool) { @shows_mine = to_mine }

pub fn stop() {
  if edit @attempt is some(last) { last.progress.is_over = true }
}

pub fn use_offer() { design.replace_with(@offer?.gate else return) }

pub fn drop_offer() { @attempt = none }
