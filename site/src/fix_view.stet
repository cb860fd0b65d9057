// Offers the maker the one-cell changes that would make their gate sound.
import ./design
import ./fix_state { letters }
import ./wording

pub view FixList() {
  if not fix_state.is_asked { return }
  <section class="fixes" aria-label="Fixes" aria-live="polite">
    if fix_state.fixes is some(found) {
      if found.is_empty() {
        <p>
          `No fix of just one cell was found. Try "Finish it for me", which can change several.`
        </p>
      } else {
        <p class="muted">"Changing one cell will force your order:"</p>
      }
      for i, fix in found key i {
        <button class="plain" on.click={design.replace_with(fix.gate)}>
          <span class="fix-letter">{letters[i]}</span>
          <span class="move">{wording.describe_change(fix.gate, fix.cell)}</span>
          <small class="muted">{fix.slides.with_noun("slide", "slides")}</small>
        </button>
      }
    } else {
      <p><span class="spinner"></span>" Trying a change to each cell…"</p>
    }
  </section>
}

// These go on the carving board. The keyboard reaches the same fixes through the list.
pub view FixMarks() {
  if not fix_state.is_asked { return }
  for i, fix in fix_state.fixes else [] key i {
    <g
      class="fix-mark"
      role="presentation"
      on.pointerdown={event.stop_propagation()}
      on.click={design.replace_with(fix.gate)}
      transform="translate({F64(fix.cell.x) + 0.5} {F64(fix.cell.y) + 0.5})"
    >
      <rect x="-0.34" y="-0.34" width="0.68" height="0.68" rx="0.14"/>
      <text transform="scale(0.025)" dy="0.36em">{letters[i]}</text>
    </g>
  }
}
