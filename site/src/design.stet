// The gate that's being made, and its pins. They're saved in the browser, and each change can be
// undone.
import json
import storage
import extra/undo
import ./gate { Gate }
import ./patterns
import ./sketch { Sketch }

// Undoing would wipe out what another tab has just done, so its changes clear the history.
live saved = storage.slot<Text>(
  "gate",
  patterns.code_of(:leaky_latch),
  from_text: readable_code,
  on.outside_change: @history.clear(),
)

// The slot sets aside any saved text that this refuses, before it saves over it.
fn readable_code(text: Str) -> Text? {
  code = try json.try_decode<Text>(text)
  if Sketch.read(code) is none { none } else { code }
}

var history = undo.History<Text>.new()

pub live sketch = Sketch.read(@saved.value) else panic("the slot only holds a sketch")
pub live gate = @sketch.gate
pub live can_undo = @history.can_undo()
pub live can_redo = @history.can_redo()

pub fn replace_with(changed: Gate) { replace_sketch(@sketch.with_gate(changed)) }

pub fn replace_sketch(changed: Sketch) {
  if changed == @sketch { return }
  @history.record(@sketch.write())
  @saved.set(changed.write())
}

// Adds to the last change, so that one Undo takes back both.
pub fn amend(changed: Sketch) { @saved.set(changed.write()) }

pub fn undo_change() {
  var code = @sketch.write()
  if @history.undo(edit code) { @saved.set(code) }
}

pub fn redo_change() {
  var code = @sketch.write()
  if @history.redo(edit code) { @saved.set(code) }
}
