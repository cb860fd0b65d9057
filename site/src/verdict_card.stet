// Tells the maker what the search found, and offers what to do next.
import icons { Icon }
import ./carving_rules
import ./design
import ./finish_view { FinishButton }
import ./handover { Handover }
import ./inspection
import ./search { Finding, deep_limit }
import ./wording

pub view VerdictCard(on.watch, on.fix, on.finish) {
  <section class="verdict" aria-label="Verdict" aria-live="polite">
    if not inspection.has_order {
      <h2><Icon name={icons.pencil_ruler}/>"Cut some pieces"</h2>
      <p>
        "An order takes at least two. Hook them around each other, and open the frame to let them out."
      </p>
    } else if inspection.finding is some(finding) {
      <Verdict finding={finding} on.watch={on.watch()} on.fix={on.fix()} on.finish={on.finish()}/>
    } else {
      <h2><span class="spinner"></span>"Trying every slide…"</h2>
    }
  </section>
}

view Verdict(finding: Finding, on.watch, on.fix, on.finish) {
  var is_handing_over = false

  <h2>
    match finding.verdict {
      :forced(_) => <Icon name={icons.lock_keyhole} class="is-forced"/>
      :hooked(_) => <Icon name={icons.link_2} class="is-stuck"/>
      :shortcut(_) => <Icon name={icons.lock_keyhole_open} class="is-shortcut"/>
      :stuck(_) => <Icon name={icons.ban} class="is-stuck"/>
      :unfinished => <Icon name={icons.hourglass}/>
    }
    {wording.headline(finding)}
  </h2>
  <p>{wording.explanation(finding)}</p>
  <div class="row">
    if inspection.demonstration is not none {
      <button class.primary={finding.verdict is :shortcut(_)} on.click={on.watch()}>
        <Icon name={icons.play}/>"Show me"
      </button>
    }
    if finding.verdict is :hooked(_) | :shortcut(_) | :stuck(_) {
      <button on.click={on.fix()}><Icon name={icons.wand_sparkles}/>"Find a fix"</button>
    }
    if finding.verdict is :shortcut(replay) {
      upset = wording.upset_in(replay)
      if not upset.is_tie {
        <button
          class="link"
          on.click={design.replace_with(
            carving_rules.reorder(design.gate, upset.early, upset.due_turn)
          )}
        >
          "Or put {upset.early.label} before {upset.due.label}"
        </button>
      }
    } else if finding.verdict is :forced(replay) {
      <button class="primary" on.click={@is_handing_over = true}>
        <Icon name={icons.gift}/>"Hand it to a friend"
      </button>
      if @is_handing_over {
        <Handover gate={replay.gate} on.close={@is_handing_over = false}/>
      }
    } else if finding.verdict is :unfinished and inspection.limit < deep_limit {
      <button on.click={inspection.search_deeper()}>"Search deeper"</button>
    }
  </div>
  if finding.verdict is not :forced(_) { <FinishButton on.finish={on.finish()}/> }
}
