// Undo and Redo, over the changes that this tab has made.
import extra/undo
import widgets/toasts
import ../rules/meeting { Meeting }
import ./saving

const undo_steps = 200

var steps = undo.History<Meeting>.new(max_steps: undo_steps)

pub live can_undo = @steps.can_undo()
pub live can_redo = @steps.can_redo()

// The change is made to a copy, so one that fails partway leaves nothing behind.
pub fn record<E>(make_change: fn(edit Meeting) fails E) fails E {
  var changed = saving.latest()
  make_change(edit changed)
  if changed == saving.meeting { return }
  @steps.record(copy saving.meeting)
  move_to(changed)
}

pub fn undo_change() {
  var earlier = saving.latest()
  if @steps.undo(edit earlier) { move_to(earlier) }
}

pub fn redo_change() {
  var later = saving.latest()
  if @steps.redo(edit later) { move_to(later) }
}

// Reports the change that was just made. The offer goes at the next one, which it would undo
// instead.
pub action offer_undo(report: Text) {
  restart if running

  if await toasts.show_with_button(report, "Undo") { undo_change() }
}

// Going back past another tab's change would erase it.
pub fn forget() {
  offer_undo.stop()
  @steps.clear()
}

fn move_to(meeting: Meeting) {
  offer_undo.stop()
  saving.save(meeting)
}
