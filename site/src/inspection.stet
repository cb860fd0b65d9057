// Searches the maker's gate whenever it changes, off the page's own thread.
import worker
import ./design
import ./gate { Gate }
import ./search { Finding, deep_limit, examine, quick_limit }

// The deeper search is only for the gate that it was asked for.
var deepened: Gate? = none
pub live limit = if @deepened == design.gate { deep_limit } else { quick_limit }

data Report { gate: Gate, limit: Int, finding: Finding }

var report: Report? = none

// This is none while the search runs, so a verdict is never shown beside a gate that it isn't
// about.
pub live finding: Finding? = if @report is some(last)
    and last.gate == design.gate
    and last.limit == @limit {
  last.finding
} else {
  none
}

// An order takes at least two pieces.
pub live has_order = design.gate.pieces.size >= 2

// The moves that bear out the verdict, if there are any.
pub live demonstration = if @has_order
    and @finding?.verdict.replay() is some(replay)
    and replay.pushes.size > 0 {
  some(replay)
} else {
  none
}

task inspect {
  restart on design.gate, @limit

  (gate, most) = (design.gate, @limit)
  @report = Report { gate, limit: most, finding: await examine_aside(gate, most) }
}

pub fn search_deeper() { @deepened = design.gate }

// If the worker can't be loaded, the page does the search itself.
pub fn examine_aside(gate: Gate, most: Int) -> Finding {
  await worker.run(() => examine(gate, most)) else examine(gate, most)
}
