// Runs "Find a fix" off the page's own thread, and holds the fixes that it finds.
import worker
import ./design
import ./fix_rules { Fix, find_fixes }
import ./grid { Cell }
import ./sketch { Sketch }

// Each fix that's shown has a letter, which marks its cell.
pub const letters = ["A", "B", "C"]

data Found { sketch: Sketch, fixes: List<Fix> }

var asked_about: Sketch? = none
var latest: Found? = none

pub live is_asked = @asked_about == design.sketch

pub live fixes: List<Fix>? = if @latest is some(last) and last.sketch == design.sketch {
  last.fixes
} else {
  none
}

pub fn ask() { @asked_about = design.sketch }

task look {
  run while @is_asked
  restart on design.sketch

  sketch = design.sketch
  var found = await worker.run(() => find_fixes(sketch.gate, sketch.pins))
    else find_fixes(sketch.gate, sketch.pins)

  // Each fix is marked on its cell, so no two may share one.
  var cells = Set<Cell>()
  found.retain(fix => cells.add(fix.cell))
  found.truncate(letters.size)
  @latest = Found { sketch, fixes: found }
}
