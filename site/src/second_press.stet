// Keeps the second half of a double click or tap off the page, when the first has closed a dialog.
import browser
import page

const longest_gap = 500ms

// This many pixels away is still the same spot, since a finger never lands just where it did.
const furthest_drift = 20.0

// The pointer that last went down, if a dialog was open then.
var pointer_in_dialog: Int? = none

// Where that pointer came up a moment ago. If the dialog has gone since, this is what closed it.
var closing: (F64, F64)? = none

var ignored_pointer: Int? = none

// These listeners capture, so they hear each event before any part of the page does.
pub fn ignore_second_presses() {
  window.on_pointerdown(event => hear_down(event), capture: true)
  window.on_pointerup(event => hear_up(event), capture: true)

  // This is the event that would move the focus, or select a word.
  window.on_mousedown(event => if @ignored_pointer is not none { swallow(event) }, capture: true)
  window.on_click(event => hear_click(event), capture: true)
  window.on_keydown(_ => if is_dialog_open() { @closing = none }, capture: true)
}

fn hear_down(event: browser.PointerEvent) {
  (@pointer_in_dialog, @ignored_pointer) = (none, none)
  if event.button != 0 { return }
  if is_dialog_open() {
    @pointer_in_dialog = event.pointer_id
  } else if @closing is some((x, y)) and distance(event, x, y) <= furthest_drift {
    @ignored_pointer = event.pointer_id
    event.stop_propagation()
  }
}

fn hear_up(event: browser.PointerEvent) {
  if @pointer_in_dialog == event.pointer_id { remember(event.client_x, event.client_y) }
  if @ignored_pointer == event.pointer_id { event.stop_propagation() }
}

action remember(x: F64, y: F64) {
  restart if running

  @closing = (x, y)
  await sleep(longest_gap)
  @closing = none
}

fn distance(event: browser.PointerEvent, x: F64, y: F64) -> F64 {
  (event.client_x - x).hypot(event.client_y - y)
}

fn hear_click(event: browser.PointerEvent) {
  // A click that a key made has a count of 0.
  if event.detail > 0 and @ignored_pointer.take() is not none { swallow(event) }
}

fn swallow(event: Event) {
  event.prevent_default()
  event.stop_propagation()
}

fn is_dialog_open() -> Bool { page.exists("dialog[open]") }
