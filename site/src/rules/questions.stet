// Changes to the questions of a meeting.
part of meeting

import unicode
import ./duplicates { find_duplicate }

pub const min_choices = 2

pub type QuestionProblem =
  | no_title
  | too_few_choices
  | blank_choice
  | repeated(Text)
  | instructed(Text)

QuestionProblem is Shown {
  fn text(self) -> LogLine {
    match self {
      :no_title => "Say what the question is."
      :too_few_choices => "A question needs at least {min_choices} choices."
      :blank_choice => "Fill in each choice, or remove it."
      :repeated(label) => "“{label}” is there twice."
      :instructed(label) => "“{label}” is written on a form, so it has to stay."
    }
  }
}

// Returns why this question can't be put as it stands.
pub fn Question.problem(self) -> QuestionProblem? {
  claim (result is none)
    == (key_of(@title) is not none and @choices.size >= 2 and every id, label in @choices {
      key_of(label) is not none
        and every other_id, other in @choices { id == other_id or key_of(label) != key_of(other) }
    })

  if key_of(@title) is none { return :no_title }
  if @choices.size < min_choices { return :too_few_choices }
  if @choices.any((_, label) => key_of(label) is none) { return :blank_choice }
  (_, again) = try find_duplicate(@choices, label => key_of(label))
  :repeated(@choices[again])
}

fn tidied(typed: Question) -> Question {
  claim if succeeds {
    result.problem() is none
      and every id: ChoiceId { result.choices.has(id) == typed.choices.has(id) }
  }

  var question = Question { title: unicode.trim(typed.title), choices: typed.choices }
  for _, edit label in question.choices { label = Text(unicode.trim(label)) }
  if question.problem() is some(problem) { fail problem }
  question
}

// Whoever was in the room for the last question is taken to have stayed, and a form that was
// withdrawn from every question is withdrawn from this one too.
pub fn Meeting.add_question(edit self, typed: Question) -> QuestionId {
  question = tidied(typed)
  earlier = @questions.keys()
  id = QuestionId(@next_id)
  @next_id += 1
  @questions[id] = question
  for member in @members.keys() {
    @set_present(member, [id], @is_present(member, earlier[earlier.size - 1]))
    @set_withdrawn(member, [id], earlier.all(asked => @is_withdrawn(member, asked)))
  }

  id
}

pub fn Meeting.is_instructed(self, question: QuestionId, choice: ChoiceId) -> Bool {
  claim result == any _, member in @members { member.form?.instructions.get(question) == choice }

  @members.any(
    (_, member) => member.form is some(form) and form.instructions.get(question) == choice
  )
}

// A choice keeps its id when it's reworded, so the instructions for it follow.
pub fn Meeting.revise_question(edit self, id: QuestionId, typed: Question) {
  claim identical(@members, old @members)

  question = tidied(typed)
  asked = @questions.get(id) else return
  for choice, label in asked.choices {
    invariant every seen, _ in asked.choices {
      _rest.has(seen) or question.choices.has(seen) or not @is_instructed(id, seen)
    }

    if not question.choices.has(choice) and @is_instructed(id, choice) {
      fail QuestionProblem.instructed(label)
    }
  }

  @questions[id] = question
}

// The last question can't be removed.
pub fn Meeting.remove_question(edit self, id: QuestionId) {
  if @questions.all((other, _) => other == id) { return }
  for _, edit member in @members { member.forget(id) }
  @questions.retain((other, _) => other != id)
}

fn Member.forget(edit self, question: QuestionId) {
  claim @name == old @name and @form?.number == (old @form)?.number
  claim @form?.holder == (old @form)?.holder
  claim if @form is some(form) and old @form is some(before) {
    every other, choice in form.instructions {
      other != question and before.instructions.get(other) == choice
    }
  }

  @present_for.swap_remove(question)
  if edit @form is some(form) {
    form.withdrawn_from.swap_remove(question)
    form.instructions.swap_remove(question)
  }
}
