// The small colored labels that several views share.
import ../rules/meeting { ChoiceId, MemberId, Question, QuestionId }
import ../rules/vote { Fate, Vote }
import ../state

const choice_colors = 6

// The style sheet has a color for each of these.
pub type Tone = in_person | by_proxy | unused | no_vote

pub fn tone_of(fate: Fate) -> Tone {
  match fate {
    :in_person => :in_person
    :by_proxy => :by_proxy
    :not_eligible => :no_vote
    else => :unused
  }
}

// A choice's color goes by its place in the question. Color 0 is for a vote with no instruction.
pub fn color_of(question: Question, choice: ChoiceId?) -> Int {
  place = question.choices.position(choice else return 0) else panic("no such choice")
  place % choice_colors + 1
}

pub fn label_of(question: Question, choice: ChoiceId?) -> Text {
  question.choices[choice else return question.unbound_label()]
}

pub view ChoiceChip(question: Question, choice: ChoiceId?) {
  <span class="choice color-{color_of(question, choice)}">{label_of(question, choice)}</span>
}

// This has the name that the current question knows the member by.
pub view VoterLink(id: MemberId) {
  member = state.counted.members.get(id) else return

  <button class="link member-link" on.click={state.select(id)}>{member.name}</button>
}

pub view MemberLink(id: MemberId) {
  member = state.meeting.members.get(id) else return

  <button class="link member-link" on.click={state.select(id)}>{member.name}</button>
}

pub fn choices_and_free(question: Question) -> List<ChoiceId?> {
  question.choices.keys().map(id => some(id)) + [none]
}

pub fn fate_label(question: QuestionId, vote: Vote) -> Str {
  if state.is_late(vote.owner, question) { "Came late" } else { vote.fate.label }
}

// Says in a few words who casts a vote, or why nobody does.
pub fn outcome(question: QuestionId, vote: Vote) -> Text {
  if vote.fate != :by_proxy { return fate_label(question, vote) }
  "→ {state.meeting.as_of(question).name(vote.trail.last())}"
}

// This goes beside the quorum, if anyone has come late.
pub fn latecomer_count(question: QuestionId) -> Text? {
  count = (try state.meeting.polls.get(question)).latecomers.size
  if count == 0 { none } else { count.with_noun("latecomer", "latecomers") }
}
