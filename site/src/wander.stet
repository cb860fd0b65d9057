// A random walk through drafts near the maker's, which drifts toward those with fewer faults and
// fewer changes. It always starts from the same seed.
import random { Rng }
import ./draft { Draft, empty, solid }
import ./offer { max_changes }
import ./sketch { Sketch }
import ./sweep { free_cells }

// A step may go uphill, by this much on average, so that the walk gets out of a dead end. This and
// the chances below were chosen by trying them on rough gates.
const warmth = 3
const percent_restoring = 20
const percent_going_on = 55
const percent_nearby = 70

// The walk moves to this draft if it has no more faults than `worst`.
pub data Step { draft: Draft, changes: Int, worst: Int }

pub type Wander {
  mine: Draft,
  free: List<Int>,
  is_frame: List<Bool>,
  here: Draft,
  // The faults and changes that `here` has. The first step is taken whatever it costs.
  cost: Int = 10_000,
  rng: Rng = random.new(1),
}

// The sketch has to have a cell that isn't pinned before the walk can take a step.
pub fn Wander.new(sketch: Sketch) -> Wander {
  (mine, frame) = (Draft.of(sketch.gate), sketch.gate.frame)
  is_frame = frame.cells().map(cell => not frame.is_inside(cell.x, cell.y))
  Wander { mine, free: free_cells(sketch), is_frame, here: mine }
}

// Returns none if the step that it thought of isn't worth grading.
pub fn Wander.propose(edit self) -> Step? {
  var draft = copy @here
  if @happens(percent_restoring) {
    changed = @free.filter(at => draft.fills[at] != @mine.fills[at])
    if @rng.choice(changed) is some(at) { draft.fills[at] = @mine.fills[at] }
  }

  if draft == @here or @happens(50) { @scribble(edit draft) }
  changes = @free.count(at => draft.fills[at] != @mine.fills[at])
  var worst = @cost - changes
  while @rng.below(warmth + 1) != 0 { worst += 1 }
  if changes > max_changes or worst < 0 or draft == @here { return none }
  Step { draft, changes, worst }
}

pub fn Wander.move_to(edit self, step: Step, faults: Int) {
  (@here, @cost) = (step.draft, faults + step.changes)
}

// Changes a few cells, often in a run, since half an opening or half a hook is no help.
fn Wander.scribble(edit self, edit draft: Draft) {
  var at = @free[@rng.below(@free.size)]
  draft.fills[at] = @other_fill(draft, at)
  while @happens(percent_going_on) {
    if @happens(percent_nearby) {
      next = draft.beside(at, @rng.below(4))
      if not @free.has(next) or @is_frame[next] != @is_frame[at] { continue }
      draft.fills[next] = draft.fills[at]
      at = next
    } else {
      at = @free[@rng.below(@free.size)]
      draft.fills[at] = @other_fill(draft, at)
    }
  }
}

// The frame is opened or closed, and a cell inside is given to a neighbor or emptied.
fn Wander.other_fill(edit self, draft: Draft, at: Int) -> Int {
  if @is_frame[at] {
    return if draft.fills[at] == solid { empty } else { solid }
  }

  neighbor = draft.fills[draft.beside(at, @rng.below(4))]
  if neighbor == solid or neighbor == draft.fills[at] { empty } else { neighbor }
}

fn Wander.happens(edit self, percent: Int) -> Bool { @rng.below(100) < percent }
