// The colors of fates and choices, and the small label that shows a choice in its color.
import ../rules/meeting { ChoiceId, Question }
import ../rules/vote { Fate }

const choice_colors = 6

// The style sheet has a color for each of these.
pub type Tone = in_person | by_proxy | unused | no_vote

pub fn tone_of(fate: Fate) -> Tone {
  match fate {
    :in_person => :in_person
    :by_proxy => :by_proxy
    :not_eligible => :no_vote
    else => :unused
  }
}

// A choice's color goes by its place in the question. Color 0 is for a vote with no instruction.
pub fn color_of(question: Question, choice: ChoiceId?) -> Int {
  place = question.choices.position(choice else return 0) else panic("no such choice")
  place % choice_colors + 1
}

pub fn label_of(question: Question, choice: ChoiceId?) -> Text {
  question.choices[choice else return question.unbound_label()]
}

pub view ChoiceChip(question: Question, choice: ChoiceId?) {
  <span class="choice color-{color_of(question, choice)}">{label_of(question, choice)}</span>
}

pub fn choices_and_free(question: Question) -> List<ChoiceId?> {
  question.choices.keys().map(id => some(id)) + [none]
}
