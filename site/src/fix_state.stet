// Runs "Find a fix" when it's asked for, and holds the fixes that it finds.
import ./background { Latest }
import ./design
import ./fix_rules { Fix, find_fixes }
import ./grid { Cell }
import ./sketch { Sketch }

// Each fix that's shown has a letter, which marks its cell.
pub const letters = ["A", "B", "C"]

// This is remembered, so an Undo that brings the sketch back brings its fixes too.
var asked_about: Sketch? = none
pub live is_asked = @asked_about == design.sketch

var latest = Latest<Sketch, List<Fix>>()
pub live fixes = @latest.answer_to(design.sketch)

pub fn ask() { @asked_about = design.sketch }

task look {
  run while @is_asked
  restart on design.sketch

  sketch = design.sketch
  var found = await background.run(() => find_fixes(sketch.gate, sketch.pins))

  // Each fix is marked on its cell, so no two may share one.
  var cells = Set<Cell>()
  found.retain(fix => cells.add(fix.cell))
  found.truncate(letters.size)
  @latest.keep(sketch, found)
}
