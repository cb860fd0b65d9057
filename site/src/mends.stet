// Offers the maker the one-cell changes that would make their gate sound.
import worker
import ./design
import ./grid { Cell }
import ./mending { Mend, find_mends }
import ./sketch { Sketch }
import ./wording

const letters = ["A", "B", "C"]

data Offer { sketch: Sketch, mends: List<Mend> }

var asked_about: Sketch? = none
var offer: Offer? = none

pub live is_asked = @asked_about == design.sketch

live offered: List<Mend>? = if @offer is some(last) and last.sketch == design.sketch {
  last.mends
} else {
  none
}

pub fn ask() { @asked_about = design.sketch }

task look {
  run while @is_asked
  restart on design.sketch

  sketch = design.sketch
  var found = await worker.run(() => find_mends(sketch.gate, sketch.pins))
    else find_mends(sketch.gate, sketch.pins)

  // Each mend is marked on its cell, so no two may share one.
  var cells = Set<Cell>()
  found.retain(mend => cells.add(mend.cell))
  found.truncate(letters.size)
  @offer = Offer { sketch, mends: found }
}

pub view MendList() {
  if not @is_asked { return }
  <section class="mends" aria-label="Fixes" aria-live="polite">
    if @offered is some(found) {
      if found.is_empty() {
        <p>
          `No fix of just one cell was found. Try "Finish it for me", which can change several.`
        </p>
      } else {
        <p class="muted">"Changing one cell will force your order:"</p>
      }
      for i, mend in found key i {
        <button class="plain" on.click={design.replace_with(mend.gate)}>
          <span class="mend-letter">{letters[i]}</span>
          <span class="move">{wording.describe_change(mend.gate, mend.cell)}</span>
          <small class="muted">{mend.slides.with_noun("slide", "slides")}</small>
        </button>
      }
    } else {
      <p><span class="spinner"></span>" Trying a change to each cell…"</p>
    }
  </section>
}

// These go on the carving board. The keyboard reaches the same fixes through the list.
pub view MendMarks() {
  if not @is_asked { return }
  for i, mend in @offered else [] key i {
    <g
      class="mend-mark"
      role="presentation"
      on.pointerdown={event.stop_propagation()}
      on.click={design.replace_with(mend.gate)}
      transform="translate({F64(mend.cell.x) + 0.5} {F64(mend.cell.y) + 0.5})"
    >
      <rect x="-0.34" y="-0.34" width="0.68" height="0.68" rx="0.14"/>
      <text transform="scale(0.025)" dy="0.36em">{letters[i]}</text>
    </g>
  }
}
