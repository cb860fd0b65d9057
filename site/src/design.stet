// The gate that's being made. It's saved in the browser, and each change can be undone.
import json
import storage
import extra/undo
import ./gate { Gate }
import ./notation
import ./patterns

// Undoing would wipe out what another tab has just done, so its changes clear the history.
live saved = storage.slot<Text>(
  "gate",
  patterns.code_of(:leaky_latch),
  from_text: readable_code,
  on.outside_change: @history.clear(),
)

// The slot sets aside any saved text that this refuses, before it saves over it.
fn readable_code(text: Str) -> Text? {
  code = try json.try_decode<Text>(text)
  if notation.read(code) is none { none } else { code }
}

var history = undo.History<Text>.new()

pub live gate = notation.read(@saved.value) else panic("the slot only holds a gate")
pub live can_undo = @history.can_undo()
pub live can_redo = @history.can_redo()

pub fn replace_with(changed: Gate) {
  if changed == @gate { return }
  @history.record(notation.write(@gate))
  @saved.set(notation.write(changed))
}

// Adds to the last change, so that one Undo takes back both.
pub fn amend(changed: Gate) { @saved.set(notation.write(changed)) }

pub fn undo_change() {
  var code = notation.write(@gate)
  if @history.undo(edit code) { @saved.set(code) }
}

pub fn redo_change() {
  var code = notation.write(@gate)
  if @history.redo(edit code) { @saved.set(code) }
}
