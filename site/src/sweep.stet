// Goes through every way of changing a draft, from those that change the fewest cells.
import ./draft { Draft, empty, solid }
import ./offer { max_changes }
import ./sketch { Sketch, can_pin }

// `later` is where the next cell's changes begin, in the list of them all.
data Change { at: Int, fill: Int, later: Int }

pub type Sweep {
  mine: Draft,
  changes: List<Change>,
  // The changes that the next draft has, or none once they've all been tried.
  picks: List<Int>? = some([]),
}

pub fn Sweep.new(sketch: Sketch) -> Sweep {
  (mine, frame) = (Draft.of(sketch.gate), sketch.gate.frame)
  var changes = List<Change>()
  for at in free_cells(sketch) {
    cell = frame.cells()[at]
    var allowed: List<Int> = if frame.can_open(cell) {
      [solid]
    } else {
      List.filled_by(sketch.gate.pieces.size, piece => piece)
    }

    allowed.push(empty)
    fills = allowed.filter(fill => fill != mine.fills[at])
    later = changes.size + fills.size
    changes.extend(fills.map(fill => Change { at, fill, later }))
  }

  Sweep { mine, changes }
}

// The cells of a sketch's draft that may be changed.
pub fn free_cells(sketch: Sketch) -> List<Int> {
  cells = sketch.gate.frame.cells()
  List
    .filled_by(cells.size, at => at)
    .filter(at => can_pin(sketch.gate.frame, cells[at]) and not sketch.pins.has(cells[at]))
}

// How many cells the next draft changes.
pub fn Sweep.depth(self) -> Int? { @picks?.size }

pub fn Sweep.next(edit self) -> Draft? {
  var picks = try @picks.take(), draft = copy @mine
  for pick in picks { draft.fills[@changes[pick].at] = @changes[pick].fill }

  // The picks turn over like the digits of a counter.
  depth = picks.size
  while @picks is none and picks.pop() is some(last) { @picks = @filled(picks, last + 1, depth) }
  if @picks is none and depth < max_changes { @picks = @filled([], 0, depth + 1) }
  draft
}

// Adds the earliest changes from `from` on, each to another cell, until there are `depth`.
fn Sweep.filled(self, take picks: List<Int>, from: Int, depth: Int) -> List<Int>? {
  var next = from
  while picks.size < depth {
    picks.push(next)
    next = (try @changes.get(next)).later
  }

  picks
}
