// Looks for a few cells to change that make a rough gate sound. It counts its work and never the
// time, so a request always gets the same answer.
import ./draft { Draft }
import ./gauge { Gauge, Grade }
import ./mending { limit_for_each }
import ./offer { Offer, Request }
import ./search { quick_limit }
import ./sweep { Sweep }

// All the work that's done for one request, in the gauge's steps.
pub const full_effort = 1_500_000_000

// The work between two reports, which is about a twentieth of a second's.
const stint = 8_000_000

// What it costs to make a draft and see that it's whole, for each of its cells.
const effort_per_cell = 4

pub data Progress { percent: Int = 0, best: Offer? = none, is_over: Bool = false }

pub type Finisher {
  request: Request,
  mine: Draft,
  gauge: Gauge,
  sweep: Sweep,
  budget: Int,
  // The work that the gauge hasn't counted.
  own_effort: Int = 0,
  best: Offer? = none,
}

pub fn Finisher.new(request: Request, budget: Int = full_effort) -> Finisher {
  mine = Draft.of(request.sketch.gate)
  gauge = Gauge(mine, request.sketch.gate.pieces.size, request.may_reorder)
  Finisher { request, mine, gauge, sweep: Sweep(request.sketch), budget }
}

fn Finisher.effort(self) -> Int { @gauge.effort + @own_effort }

// Works for a moment.
pub fn Finisher.advance(edit self) -> Progress {
  until = @effort() + stint
  while @is_sweeping() and @effort() < until { @sweep_once() }
  Progress { percent: min(100 * @effort() / @budget, 99), best: @best, is_over: not @is_sweeping() }
}

// Every change to one cell is tried, whatever that costs, so no fix is missed.
fn Finisher.is_sweeping(self) -> Bool {
  @best is none and @sweep.depth() is some(depth) and (depth <= 1 or @effort() < @budget)
}

fn Finisher.sweep_once(edit self) {
  draft = @sweep.next() else panic("the sweep isn't over")

  // On a gate that's slow to search, each change gets no more than "Find a fix" gives it.
  limit = if @effort() < @budget / 8 { quick_limit } else { limit_for_each }
  if @grade(draft, 0, limit) is some(grade) { @consider(draft, grade) }
}

fn Finisher.grade(edit self, draft: Draft, worst: Int, limit: Int) -> Grade? {
  @own_effort += effort_per_cell * draft.fills.size
  if draft.is_true_to(@mine) { @gauge.grade(draft, worst, limit) } else { none }
}

// The gauge has passed this draft, and it changes fewer cells than the best so far.
fn Finisher.consider(edit self, draft: Draft, grade: Grade) {
  gate = draft.to_gate(@request.sketch.gate, grade.order) else panic("its pieces are connected")
  @best = Offer.of(@request, gate) else panic("the gauge passed a gate that can't be offered")
}
