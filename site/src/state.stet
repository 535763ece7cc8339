// The meeting, which is saved in the browser, and the part of it that's being looked at.
import storage
import ./rules/count { count_votes }
import ./rules/meeting { Meeting, QuestionId }
import ./rules/sample { sample_meeting }

live saved = storage.slot("meeting", sample_meeting())
var chosen_question: QuestionId? = none

pub live meeting = @saved.value
pub live counts = Map.of(@meeting.questions.keys(), id => (id, count_votes(@meeting, id)))

// The chosen question may since have been removed, and then the first one is shown.
pub live question = if @chosen_question is some(id) and @meeting.questions.has(id) {
  id
} else {
  @meeting.questions.key_at(0)
}

pub live votes = @counts[@question]

pub fn show_question(id: QuestionId) { @chosen_question = id }

// The change is made to a copy, so one that fails partway leaves nothing behind.
pub fn change<E>(make_change: fn(edit Meeting) fails E) fails E {
  var changed = copy @meeting
  make_change(edit changed)
  if changed != @meeting { @saved.set(changed) }
}
