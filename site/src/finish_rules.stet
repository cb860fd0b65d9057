// Looks for a few cells to change that make a rough gate sound. It sweeps through the smallest
// changes first, and wanders further if none of those will do. It counts its work and never the
// time, so a request always gets the same answer.
import ./draft { Draft }
import ./fix_rules { limit_for_each }
import ./gauge { Gauge }
import ./offer { Offer, Request }
import ./search { quick_limit }
import ./sweep { Sweep }
import ./wander { Wander }

// All the work that's done for one request, in the gauge's steps.
pub const full_effort = 2_000_000_000

// The work between two reports, which is about a twentieth of a second's.
const stint = 8_000_000

// What it costs to make a draft and see that it's whole, for each of its cells.
const effort_per_cell = 4

// The sweep has the first part of the budget. Each further cell multiplies the drafts that it has
// to try, so the rest is better spent on the walk.
const sweep_percent = 20

// The positions that the walk allows a turn. Tight gates are quick to grade and likelier to be
// forced, so it only tries looser ones once `tight_percent` of the budget has gone.
const tight_limit = 200
const loose_limit = 2000
const tight_percent = 75

// Once there's an offer, the maker only waits for this much more of the budget, in case there's a
// smaller one.
const patience_percent = 25

pub data Progress { percent: Int = 0, best: Offer? = none, is_over: Bool = false }

type Phase = sweeping | wandering | over

pub type Finisher {
  request: Request,
  mine: Draft,
  gauge: Gauge,
  sweep: Sweep,
  wander: Wander,
  budget: Int,
  // The work that the gauge hasn't counted.
  own_effort: Int = 0,
  best: Offer? = none,
  // The effort at which it ends, which comes sooner once it has something to offer.
  deadline: Int,
}

pub fn Finisher.new(request: Request, budget: Int = full_effort) -> Finisher {
  sketch = request.sketch
  mine = Draft.of(sketch.gate)
  gauge = Gauge(mine, sketch.gate.pieces.size, request.may_reorder)
  Finisher {
    request,
    mine,
    gauge,
    sweep: Sweep(sketch),
    wander: Wander(sketch),
    budget,
    deadline: budget,
  }
}

fn Finisher.effort(self) -> Int { @gauge.effort + @own_effort }

fn Finisher.share(self, percent: Int) -> Int { @budget / 100 * percent }

fn Finisher.has_spent(self, percent: Int) -> Bool { @effort() >= @share(percent) }

// Works for a moment.
pub fn Finisher.advance(edit self) -> Progress {
  until = @effort() + stint
  while @effort() < until {
    match @phase() {
      :sweeping => @sweep_once()
      :wandering => @wander_once()
      :over => break
    }

    @own_effort += effort_per_cell * @mine.fills.size
  }

  Progress { percent: min(100 * @effort() / @budget, 99), best: @best, is_over: @phase() == :over }
}

fn Finisher.phase(self) -> Phase {
  depth = @sweep.depth() else return :over

  // The sweep has ruled out anything with fewer changes than its depth.
  if @best is some(best) and best.changed.size <= depth { return :over }

  // Every change to one cell is tried, whatever that costs, so no fix is missed.
  if depth <= 1 or not @has_spent(sweep_percent) { return :sweeping }
  if @effort() < @deadline { :wandering } else { :over }
}

fn Finisher.sweep_once(edit self) {
  changes = @sweep.depth() else panic("the sweep isn't over")
  draft = @sweep.next() else panic("the sweep isn't over")

  // On a gate that's slow to search, each change gets no more than "Find a fix" gives it.
  limit = if @has_spent(sweep_percent) { limit_for_each } else { quick_limit }
  _ = @try_draft(draft, changes, 0, limit)
}

fn Finisher.wander_once(edit self) {
  step = @wander.propose() else return
  limit = if @has_spent(tight_percent) { loose_limit } else { tight_limit }
  if @try_draft(step.draft, step.changes, step.worst, limit) is some(faults) {
    @wander.move_to(step, faults)
  }
}

// Keeps the draft if it's the best so far. Returns its faults, unless it has more than `worst`.
fn Finisher.try_draft(edit self, draft: Draft, changes: Int, worst: Int, limit: Int) -> Int? {
  if not draft.is_true_to(@mine) { return none }
  grade = try @gauge.grade(draft, worst, limit)
  is_better = @best is none or (@best is some(best) and changes < best.changed.size)
  if grade.faults == 0 and grade.positions <= quick_limit and is_better {
    gate = draft.to_gate(@request.sketch.gate, grade.order) else panic("its pieces are connected")
    @best = Offer.of(@request, gate) else panic("the gauge passed a gate that can't be offered")
    @deadline = min(@effort() + @share(patience_percent), @budget)
  }

  grade.faults
}
