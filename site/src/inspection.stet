// Searches the maker's gate whenever it changes, without being asked.
import ./background { Latest }
import ./design
import ./gate { Gate }
import ./search { Finding, deep_limit, examine, quick_limit }

// The deeper search is only for the gate that it was asked for. That's remembered, so an Undo that
// brings the gate back searches it as deeply again.
var deepened: Gate? = none
pub live limit = if @deepened == design.gate { deep_limit } else { quick_limit }

var latest = Latest<(Gate, Int), Finding>()

// This is none while the search runs, so a verdict is never shown beside a gate that it isn't
// about.
pub live finding = @latest.answer_to((design.gate, @limit))

// An order takes at least two pieces.
pub live has_order = design.gate.pieces.size >= 2

// The moves that bear out the verdict, if there are any.
pub live demonstration = if @has_order
    and @finding?.verdict.replay() is some(replay)
    and replay.pushes.size > 0 {
  some(replay)
} else {
  none
}

task inspect {
  restart on design.gate, @limit

  (gate, most) = (design.gate, @limit)
  found = await background.run(() => examine(gate, most))
  @latest.keep((gate, most), found)
}

pub fn search_deeper() { @deepened = design.gate }
