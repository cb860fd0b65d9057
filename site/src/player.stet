// Plays a replay on the stage, one cell at a time.
import icons { Icon }
import page
import ./grid { Cell }
import ./replay { Replay, Slide }
import ./search { queue_jumper }
import ./stage { Plank, Stage, peg_label }
import ./wording

const cell_time = 150ms
const pause_time = 450ms

var replay: Replay? = none

// A friend sees the replay from its end, as the gate going back together.
var is_backward = false

// The piece that's left in a hook by the replay's last push, if that's what it's shown for.
var hooked: Int? = none

// How many of the replay's pushes have been played, and how many the player is heading for.
var step = 0
var goal = 0

// The pieces are drawn afresh at each jump, or they'd glide through each other to their new places.
var jumps = 0

live slides = if @is_backward {
  mirrored(@replay?.slides() else [], @last_step)
} else {
  @replay?.slides() else []
}

live position = if @is_backward { @last_step - @step } else { @step }
live last_step = @replay?.pushes.size else 0
live is_playing = @step != @goal

// The position in `slides` of the one that's under way or has just been made.
live current = @slides.find_where(slide => slide.from < @step <= slide.to)

// The piece that the last push takes out of turn, or leaves hooked.
live offender = if @replay is some(shown) and @last_step > 0 {
  @hooked else queue_jumper(shown.layouts[@last_step - 1], shown.end())
} else {
  none
}

live culprit = if @position == @last_step { @offender } else { none }

pub fn start(take chosen: Replay, backward: Bool = false, hooked_piece: Int? = none) {
  last = chosen.pushes.size
  (@replay, @is_backward, @hooked) = (chosen, backward, hooked_piece)
  play(0, last)
}

fn mirrored(forward: [Slide], steps: Int) -> List<Slide> {
  forward.reversed().map(slide => Slide { ..slide, from: steps - slide.to, to: steps - slide.from })
}

fn play(from: Int, to: Int) {
  (@step, @goal) = (from, to)
  @jumps += 1
}

fn play_or_pause() {
  if @is_playing {
    @goal = @step
  } else if @step == @last_step {
    play(0, @last_step)
  } else {
    @goal = @last_step
  }
}

fn step_back() {
  @goal = @slides.last_where(slide => slide.from < min(@step, @goal))?.from else 0
}

fn step_forward() {
  // Quick presses add up, but one while it's playing to the end stops it after this slide.
  from = if @goal == @last_step { @step } else { max(@step, @goal) }
  @goal = @slides.first_where(slide => slide.to > from)?.to else @last_step
}

// A task of the stage's own, so that it stops when the stage goes.
pub view PlayerStage() {
  task advance {
    restart on @jumps

    await sleep(pause_time)
    loop {
      await until @is_playing
      @step += if @goal > @step { 1 } else { -1 }
      if @current is some(at) { reveal_slide(at) }
      await sleep(cell_time)
      if @is_playing and @slides.any(slide => slide.to == @step) { await sleep(pause_time) }
    }
  }

  shown = @replay else return

  <Stage
    gate={shown.gate}
    keep_in_view={escaped_cells(shown)}
    class="playing"
    role="img"
    aria-label="The gate, as its pieces slide"
  >
    <g key={@jumps}>
      for turn, piece in shown.gate.pieces {
        <Plank
          piece={piece}
          at={shown.place_of(turn, @position)}
          label={peg_label(piece, turn, not @is_backward)}
          class.is-out={shown.layouts[@position][turn] is none}
          class.is-active={@current is some(at) and @slides[at].piece == turn}
          class.is-culprit={@culprit == turn}
        />
      }
    </g>
  </Stage>
}

// The cells where the offending piece ends up, which is the point of watching it.
fn escaped_cells(shown: Replay) -> List<Cell> {
  piece = @offender else return []
  at = shown.place_of(piece, shown.pushes.size)
  shown.gate.pieces[piece].shape.cells.map(cell => Cell { x: cell.x + at.x, y: cell.y + at.y })
}

pub view PlayerControls() {
  <div class="tray">
    <div class="row transport">
      <button class="icon" aria-label="Previous slide" disabled={@step == 0} on.click={step_back()}>
        <Icon name={icons.step_back}/>
      </button>
      <button on.click={play_or_pause()}>
        if @is_playing {
          <Icon name={icons.pause}/>"Pause"
        } else if @step == @last_step {
          <Icon name={icons.rotate_ccw}/>"Again"
        } else {
          <Icon name={icons.play}/>"Play"
        }
      </button>
      <button
        class="icon"
        aria-label="Next slide"
        disabled={@step == @last_step}
        on.click={step_forward()}
      >
        <Icon name={icons.step_forward}/>
      </button>
    </div>
    <p class="hint" class.is-refusal={@culprit is not none} role="status">{caption()}</p>
  </div>
}

fn caption() -> Text {
  gate = @replay?.gate else return ""
  if @culprit is some(piece) {
    fault = if @hooked is none { "and it wasn't its turn" } else { "but it's still hooked" }
    return "{gate.pieces[piece].wood.label} is out, {fault}."
  }

  at = @current
    else return if @is_backward { "The frame is empty." } else { "Every piece is in its place." }

  // A shove that's played backward isn't one that a hand could make, so it's left undescribed.
  if @is_backward { return "Slide {at + 1} of {@slides.size}." }
  "Slide {at + 1} of {@slides.size}: {wording.describe_slide(gate, @slides[at])}."
}

pub view MoveList() {
  gate = @replay?.gate else return

  <section class="panel">
    <h2>"The slides" <small>"Pick one to see it"</small></h2>
    <ol id="slides" class="slides">
      for at, slide in @slides key at {
        <li id="slide-{at}">
          <button
            class="plain"
            aria-current={if @current == at { "step" }}
            on.click={play(slide.from, slide.to)}
          >
            <span
              class="swatch"
              data-wood={gate.pieces[slide.piece].wood.name}
              style.rotate="{Int(slide.way) * 90}deg"
            >
              <Icon name={icons.arrow_up}/>
            </span>
            <span class="move">{wording.describe_slide(gate, slide)}</span>
            if slide.freed.size > 0 {
              <span class="badge">"{wording.names(gate, slide.freed)} out"</span>
            }
          </button>
        </li>
      }
    </ol>
  </section>
}

// This scrolls only the list. Scrolling the page would take the stage off a phone's screen.
fn reveal_slide(at: Int) {
  (some(list), some(first), some(row)) =
    (page.rect("#slides"), page.rect("#slide-0"), page.rect("#slide-{at}")) else return
  if row.y < list.y or row.y + row.height > list.y + list.height {
    Window.scroll("slides", 0, (row.y - first.y - list.height / 2.0).to_int_clamped(0, 100_000))
  }
}
