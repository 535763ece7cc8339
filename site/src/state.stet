// What's on show: the question and the member that are chosen, and the counts. The files in state/
// edit the meeting, save it and keep its history.
import ./rules/cards { deal_cards }
import ./rules/count { count_votes }
import ./rules/explain { explain, explain_in }
import ./rules/meeting { MemberId, QuestionId }
import ./rules/turnout { Turnout, turnout_of }
import ./rules/vote { Vote }
import ./state/saving

var chosen_question: QuestionId? = none
var chosen_member: MemberId? = none

pub live meeting = saving.meeting

pub live counts = Map.of(@meeting.questions.keys(), id => {
  (id, if @meeting.polls.get(id) is some(poll) { poll.votes() } else { count_votes(@meeting, id) })
})

// The chosen question may since have been removed, and then the first one is shown.
pub live question = if @chosen_question is some(id) and @meeting.questions.has(id) {
  id
} else {
  @meeting.questions.key_at(0)
}

pub live poll = @meeting.polls.get(@question)

// Whatever is shown for the question comes from this, and not from `meeting`, which is for editing.
pub live counted = @meeting.as_of(@question)
pub live asked = @counted.questions[@question]
pub live votes = @counts[@question]
pub live turnout = turnout_on(@question)
pub live cards = deal_cards(@votes)

// A poll may have members who have left the roll, and lack those who have joined it.
pub live selected = if @chosen_member is some(id) and (@meeting.members.has(id) or @votes.has(id)) {
  some(id)
} else {
  none
}

// A poll's turnout is that of its opening, whoever has come since.
pub fn turnout_on(id: QuestionId) -> Turnout {
  @meeting.polls.get(id)?.opening.turnout else turnout_of(@counts[id], @meeting.limits.quorum)
}

pub fn is_late(id: MemberId, polled: QuestionId) -> Bool {
  @meeting.polls.get(polled) is some(poll) and poll.latecomers.has(id)
}

pub fn latecomer_count(id: QuestionId) -> Int { @meeting.polls.get(id)?.latecomers.size else 0 }

pub fn explanation(vote: Vote) -> Text {
  if @poll is some(poll) {
    explain_in(poll, vote.owner)
  } else {
    explain(@meeting, @question, @votes, vote)
  }
}

pub fn show_question(id: QuestionId) { @chosen_question = id }

pub fn select(id: MemberId?) { @chosen_member = id }
