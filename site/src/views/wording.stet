// The short phrases that several views share.
import ../rules/meeting { QuestionId }
import ../rules/vote { Vote }
import ../state

pub fn fate_label(question: QuestionId, vote: Vote) -> Str {
  if state.is_late(vote.owner, question) { "Came late" } else { vote.fate.label }
}

// Says in a few words who casts a vote, or why nobody does.
pub fn outcome(question: QuestionId, vote: Vote) -> Text {
  if vote.fate != :by_proxy { return fate_label(question, vote) }
  "→ {state.meeting.as_of(question).name(vote.trail.last())}"
}

pub fn latecomers_label(count: Int) -> Text { count.with_noun("latecomer", "latecomers") }
