// The study that's on the page, which is saved in the browser and can be undone.
import storage
import extra/undo
import ../rules/plant { Plant }
import ../rules/study { Study, example }
import ./gesture

var history = undo.History<Study>.new()

// What a gesture has done so far. Nothing is saved until it ends.
var draft: Study? = none

live saved = storage.slot("study", example, on.outside_change: give_way())

pub live current = @draft else @saved.value
pub live journey = @current.journey()
pub live can_undo = @history.can_undo()
pub live can_redo = @history.can_redo()

// The history and any gesture hold whole studies, which would wipe out another tab's change.
fn give_way() {
  @history.clear()
  gesture.cancel()
}

pub fn preview(next: Study) { @draft = next }

pub fn discard() { @draft = none }

// Ends a gesture, and makes all that it did one step to undo.
pub fn keep() {
  next = @draft.take() else return
  if next == @saved.value { return }
  @history.record(@saved.value)
  @saved.set(next)
}

pub fn change(next: Study) {
  preview(next)
  keep()
}

pub fn change_plant(alter: fn(edit Plant)) {
  var next = copy @current
  alter(edit next.plant)
  change(next)
}

// A gesture that's under way is the latest step.
pub fn go_back() {
  keep()
  var restored = copy @saved.value
  if @history.undo(edit restored) { @saved.set(restored) }
}

pub fn go_forward() {
  discard()
  var restored = copy @saved.value
  if @history.redo(edit restored) { @saved.set(restored) }
}
