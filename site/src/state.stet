// The meeting, which is saved in the browser, and the part of it that's being looked at.
import json
import locale
import storage
import extra/undo
import widgets/toasts
import ./rules/cards { deal_cards }
import ./rules/count { count_votes }
import ./rules/decision { Rule }
import ./rules/explain { explain, explain_in }
import ./rules/limits { Setting, apply_setting, keeping_limits_and_polls }
import ./rules/meeting { Meeting, MemberId, QuestionId, Signature, read_meeting }
import ./rules/poll { Step }
import ./rules/remedies { Remedy, apply }
import ./rules/sample { sample_meeting }
import ./rules/turnout { Turnout, turnout_of }
import ./rules/vote { Vote }

const undo_steps = 200
const storage_key = "meeting"

live saved = storage.slot(
  storage_key,
  sample_meeting(),
  from_text: read_save,
  on.outside_change: forget_history(),
)

live other_tabs = storage.watch(storage_key, on.outside_change: catch_up())
var history = undo.History<Meeting>.new(max_steps: undo_steps)
var chosen_question: QuestionId? = none
var chosen_member: MemberId? = none

// The text of a save that couldn't be read, which its owner may be able to mend.
pub var unread: Text? = none

// The slot moves that text aside when it next saves.
live unread_key = if @is_unreadable { Text(storage_key) } else { "{storage_key}.unread" }

task find_unread {
  restart on @unread_key

  @unread = Storage.get(:local, @unread_key)
}

// Once a save has failed, the slot takes nothing from other tabs. This is the text that it failed
// to replace, so any other is work that this tab hasn't shown.
var replaceable: Text? = none

// Another tab has saved since this one failed to. Until a copy is chosen, changes are only held.
pub var has_conflict = false
var held: Meeting? = none

pub live meeting = @held else @saved.value
pub live is_unreadable = @saved.is_unreadable
pub live is_unsaved = @saved.has_failed

pub live counts = Map.of(@meeting.questions.keys(), id => {
  (id, if @meeting.polls.get(id) is some(poll) { poll.votes() } else { count_votes(@meeting, id) })
})

// The chosen question may since have been removed, and then the first one is shown.
pub live question = if @chosen_question is some(id) and @meeting.questions.has(id) {
  id
} else {
  @meeting.questions.key_at(0)
}

pub live poll = @meeting.polls.get(@question)

// Whatever is shown for the question comes from this, and not from `meeting`, which is for editing.
pub live counted = @meeting.as_of(@question)
pub live asked = @counted.questions[@question]
pub live votes = @counts[@question]
pub live turnout = turnout_on(@question)
pub live cards = deal_cards(@votes)

// A poll may have members who have left the roll, and lack those who have joined it.
pub live selected = if @chosen_member is some(id) and (@meeting.members.has(id) or @votes.has(id)) {
  some(id)
} else {
  none
}

pub live can_undo = @history.can_undo()
pub live can_redo = @history.can_redo()

// A poll's turnout is that of its opening, whoever has come since.
pub fn turnout_on(id: QuestionId) -> Turnout {
  @meeting.polls.get(id)?.opening.turnout else turnout_of(@counts[id], @meeting.limits.quorum)
}

pub fn is_late(id: MemberId, polled: QuestionId) -> Bool {
  @meeting.polls.get(polled) is some(poll) and poll.latecomers.has(id)
}

pub fn explanation(vote: Vote) -> Text {
  if @poll is some(poll) {
    explain_in(poll, vote.owner)
  } else {
    explain(@meeting, @question, @votes, vote)
  }
}

pub fn show_question(id: QuestionId) { @chosen_question = id }

pub fn select(id: MemberId?) { @chosen_member = id }

// A new form is dated today, until someone says otherwise.
pub fn signed_today() -> Signature {
  Signature { day: locale.local_date(Clock.now()) else panic("the clock is out of range") }
}

// A tab that was frozen has missed what others saved meanwhile, and would save over it.
pub fn catch_up() {
  @saved.read_again()
  @has_conflict = @is_unsaved
    and Storage.get(:local, storage_key) is some(text)
    and text != @replaceable
    and text != json.encode(@meeting)
}

pub fn keep_this_copy() { overwrite(copy @meeting) }

pub fn keep_other_copy() {
  catch_up()
  text = Storage.get(:local, storage_key) else return

  // A newer page may have saved it, and the slot only drops its own value for one that it's given.
  other = read_save(text) else return Nav.reload()
  forget_history()
  overwrite(other)
}

// An edit that could change a limit or a poll can't be proved here, and needs a function below.
pub fn change<E>(make_change: fn(edit Meeting) fails E) fails E {
  record(it => keeping_limits_and_polls(edit it, make_change))
}

pub fn set_limit(setting: Setting) { record(it => apply_setting(edit it.limits, setting)) }

pub fn take_remedy(remedy: Remedy) {
  shown = @question
  record(it => apply(edit it, shown, remedy))
}

pub fn replace_meeting(other: Meeting) { record(it => it = copy other) }

pub fn open_poll(id: QuestionId, rule: Rule) { record(it => it.open_poll(id, rule)) }

pub fn advance_poll(id: QuestionId, step: Step) { record(it => it.advance_poll(id, step)) }

pub fn cancel_poll(id: QuestionId) { record(it => it.cancel_poll(id)) }

// The change is made to a copy, so one that fails partway leaves nothing behind.
fn record<E>(make_change: fn(edit Meeting) fails E) fails E {
  catch_up()
  var changed = copy @meeting
  make_change(edit changed)
  if changed == @meeting { return }
  @history.record(copy @meeting)
  save(changed)
}

pub fn undo_change() {
  catch_up()
  var earlier = copy @meeting
  if @history.undo(edit earlier) { save(earlier) }
}

pub fn redo_change() {
  catch_up()
  var later = copy @meeting
  if @history.redo(edit later) { save(later) }
}

pub fn discard_unread() {
  catch_up()
  if @has_conflict { return }
  if Storage.set(:local, @unread_key, none) { @unread = none }
}

// Reports the change that was just made. The offer goes at the next one, which it would undo
// instead.
pub action offer_undo(report: Text) {
  restart if running

  if await toasts.show_with_button(report, "Undo") { undo_change() }
}

fn read_save(text: Str) -> Meeting? {
  read_meeting(text) catch _ { none }
}

fn save(changed: Meeting) {
  offer_undo.stop()
  if @has_conflict { @held = changed } else { overwrite(changed) }
}

fn overwrite(kept: Meeting) {
  @saved.set(kept)
  (@held, @has_conflict) = (none, false)
  @replaceable = if @is_unsaved { Storage.get(:local, storage_key) } else { none }
}

// Going back past another tab's change would erase it.
fn forget_history() {
  offer_undo.stop()
  @history.clear()
}
