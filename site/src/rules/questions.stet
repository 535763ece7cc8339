// Changes to the questions of a meeting.
part of meeting

import unicode
import ./duplicates { find_duplicate }

pub const min_choices = 2

pub data Rewording { was: Text, now: Text }

pub type QuestionProblem =
  | no_title
  | too_few_choices
  | blank_choice
  | repeated(Text)
  | instructed(Text)
  | reworded(List<Rewording>)
  | polled

pub fn QuestionProblem.message(self) -> Text {
  match self {
    :no_title => "Say what the question is."
    :too_few_choices => "A question needs at least {min_choices} choices."
    :blank_choice => "Fill in each choice, or remove it."
    :repeated(label) => "“{label}” is there twice."
    :instructed(label) =>
      "“{label}” is written on a form, so it can’t go, or swap with another choice."
    :polled => "This question has a poll, so it can’t be reworded or removed."
    :reworded(changes) => {
      listed = changes.map(change => "“{change.was}” would become “{change.now}”.")
      "Members have written instructions on this question. {listed.join(" ")}"
    }
  }
}

// It has a title, and two or more different choices.
pub spec fn Question.can_be_put(self) -> Bool {
  key_of(@title) is not none and @choices.size >= min_choices and every id, label in @choices {
    key_of(label) is not none
      and every other_id, other in @choices { id == other_id or key_of(label) != key_of(other) }
  }
}

// A question from a file or an older save may have a `problem`, and still be put.
fn Question.is_sound(self) -> Bool {
  claim result == @can_be_put()

  key_of(@title) is not none
    and @choices.size >= min_choices
    and @choices.all((_, label) => key_of(label) is not none)
    and find_duplicate(@choices, label => key_of(label)) is none
}

// What's more, its words all show, and a reader can tell its choices apart on a card.
spec fn Question.reads_clearly(self) -> Bool {
  look_of(@title) is not none and every id, label in @choices {
    look_of(label) is not none
      and every other_id, other in @choices { id == other_id or look_of(label) != look_of(other) }
  }
}

pub fn Question.problem(self) -> QuestionProblem? {
  claim (result is none) == (@can_be_put() and @reads_clearly())

  if look_of(@title) is none { return :no_title }
  if @choices.size < min_choices { return :too_few_choices }
  if @choices.any((_, label) => look_of(label) is none) { return :blank_choice }
  (_, again) = try find_duplicate(@choices, label => look_of(label))
  :repeated(@choices[again])
}

// Returns the words for a vote that no instruction binds.
pub fn Question.unbound_label(self, usual: Str = "Free") -> Text {
  // A holder can always tell a vote that's theirs to decide from one that's bound.
  claim every _, label in @choices { look_of(label) != look_of(result) }

  if not @has_choice_called(usual) { return usual }
  var words = "No instruction"
  while @has_choice_called(words) { words = "({words})" }
  words
}

fn Question.has_choice_called(self, wording: Str, except: ChoiceId? = none) -> Bool {
  @choices.any((id, label) => id != except and look_of(label) == look_of(wording))
}

// It's the same question, but for the spaces around its words.
spec fn is_tidy_copy(question: Question, typed: Question) -> Bool {
  question.title == unicode.trim(typed.title)
    and question.choices.keys() == typed.choices.keys()
    and every id, label in typed.choices { question.choices.get(id) == unicode.trim(label) }
}

fn tidied(typed: Question) -> Question {
  claim if succeeds {
    result.can_be_put() and result.reads_clearly() and is_tidy_copy(result, typed)
  }

  var question = Question { title: unicode.trim(typed.title), choices: typed.choices }
  for _, edit label in question.choices { label = Text(unicode.trim(label)) }
  if question.problem() is some(problem) { fail problem }
  question
}

// Whoever was in the room for the last question is taken to have stayed, and a form that's
// withdrawn outright is withdrawn from this one too.
pub fn Meeting.add_question(edit self, typed: Question) -> QuestionId {
  spec asked = (old self).questions.keys()
  spec unpolled = asked.filter(other => not (old @polls).has(other))
  spec latest = if unpolled.is_empty() { asked } else { unpolled }
  claim if fails { identical(self, old self) }
  claim if succeeds {
    not asked.has(result)
      and @questions.keys() == asked + [result]
      and is_tidy_copy(@questions[result], typed)
      and @questions[result].reads_clearly()
      and changes_question(old self, self, result)
  }

  claim if succeeds {
    every id, was in (old self).members {
      @is_present(id, result) == was.present_for.has(latest[latest.size - 1])
        and @is_withdrawn(id, result) == (was.form is some(form) and form.is_withdrawn_outright)
        and @instruction(id, result) is none
    }
  }

  question = tidied(typed)
  last = @last_marked()
  prove last == latest[latest.size - 1]
  id = QuestionId(@next_id)
  @next_id += 1
  @questions[id] = question
  for _, edit member in @members { member.carry_over(last, id) }
  id
}

// The questions that have a poll may have missed the latest marks, so they only count if there are
// no others.
fn Meeting.last_marked(self) -> QuestionId {
  @without_polls().last() else @questions.key_at(@questions.size - 1)
}

fn Member.carry_over(edit self, last: QuestionId, question: QuestionId) {
  claim differs_only_on(old self, self, question)
  claim @present_for.has(question) == (old @present_for).has(last)
  claim if old @form is some(was) and @form is some(now) {
    identical(now.instructions, was.instructions)
      and now.withdrawn_from.has(question) == was.is_withdrawn_outright
  }

  has_stayed = @present_for.has(last)
  mark(edit @present_for, [question], has_stayed)
  if edit @form is some(form) {
    mark(edit form.withdrawn_from, [question], form.is_withdrawn_outright)
  }
}

pub fn Meeting.is_instructed(self, question: QuestionId, choice: ChoiceId) -> Bool {
  claim result == any _, member in @members { member.form?.instructions.get(question) == choice }

  @members.any(
    (_, member) => member.form is some(form) and form.instructions.get(question) == choice
  )
}

fn Meeting.written_choices(self, question: QuestionId) -> List<ChoiceId> {
  claim every member, _ in @members {
    if @instruction(member, question) is some(written) { result.has(written) }
  }

  @questions[question].choices.keys().filter(choice => @is_instructed(question, choice))
}

// A choice keeps its id when it's reworded, so the instructions for it follow. Only a person can
// tell whether new words mean the same, and `means_the_same` says that one has been asked.
pub fn Meeting.revise_question(
  edit self,
  id: QuestionId,
  typed: Question,
  means_the_same: Bool = false,
) {
  claim identical(@members, old @members)
  claim if @polls.has(id) { fails }
  claim @questions.keys() == (old @questions).keys() and changes_question(old self, self, id)
  claim if fails { identical(self, old self) }
  claim if succeeds and @questions.get(id) is some(revised) {
    is_tidy_copy(revised, typed) and revised.reads_clearly()
  }

  // Otherwise every instruction reads as it did, however many revisions there are.
  claim every member, _ in @members {
    if succeeds and not means_the_same and @instruction(member, id) is some(written) {
      reads_as_before((old @questions)[id], @questions[id], written)
    }
  }

  // Even then, one revision can't bind a vote to another choice that was on offer.
  claim every member, _ in @members {
    if succeeds and @instruction(member, id) is some(written) {
      takes_no_others_wording((old @questions)[id], @questions[id], written)
    }
  }

  if @polls.has(id) { fail QuestionProblem.polled }
  question = tidied(typed)
  asked = @questions.get(id) else return
  for choice, label in asked.choices {
    invariant every seen, _ in asked.choices {
      _rest.has(seen)
        or takes_no_others_wording(asked, question, seen)
        or not @is_instructed(id, seen)
    }

    if not keeps_choice(asked, question, choice) and @is_instructed(id, choice) {
      fail QuestionProblem.instructed(label)
    }
  }

  prove every member, _ in @members {
    if @instruction(member, id) is some(written) {
      takes_no_others_wording(asked, question, written)
    }
  }

  changes = rewordings(asked, question, @written_choices(id))
  if not changes.is_empty() and not means_the_same { fail QuestionProblem.reworded(changes) }
  @questions[id] = question
}

// Returns what would read differently to someone who wrote one of these choices.
fn rewordings(was: Question, now: Question, written: [ChoiceId]) -> List<Rewording> {
  claim result.is_empty() == every choice in written { reads_as_before(was, now, choice) }

  var changes = List<Rewording>()
  if not written.is_empty() and look_of(was.title) != look_of(now.title) {
    changes.push(Rewording { was: was.title, now: now.title })
  }

  for choice in written {
    (before, after) = (was.choices[choice], now.choices[choice])
    if look_of(before) != look_of(after) { changes.push(Rewording { was: before, now: after }) }
  }

  changes
}

// The choice looks as it did, and so does the question that it answers.
spec fn reads_as_before(was: Question, now: Question, choice: ChoiceId) -> Bool {
  opaque

  look_of(now.title) == look_of(was.title)
    and was.choices.get(choice) is some(before)
    and now.choices.get(choice) is some(after)
    and look_of(after) == look_of(before)
}

spec fn takes_no_others_wording(was: Question, now: Question, choice: ChoiceId) -> Bool {
  opaque

  now.choices.get(choice) is some(wording)
    and every other, label in was.choices { other == choice or look_of(label) != look_of(wording) }
}

// The choice is still there, and has neither taken another's wording nor given its own to another.
fn keeps_choice(was: Question, now: Question, choice: ChoiceId) -> Bool {
  claim if result { takes_no_others_wording(was, now, choice) }

  (some(before), some(after)) = (was.choices.get(choice), now.choices.get(choice)) else return false
  not was.has_choice_called(after, except: choice)
    and not now.has_choice_called(before, except: choice)
}

// The last question can't be removed, and nor can one that has a poll.
pub fn Meeting.remove_question(edit self, id: QuestionId) {
  spec others = (old @questions).keys().filter(other => other != id)
  claim if others.is_empty() or @polls.has(id) {
    identical(self, old self)
  } else {
    @questions.keys() == others
  }

  claim changes_question(old self, self, id)

  if @polls.has(id) or @questions.all((other, _) => other == id) { return }
  for _, edit member in @members { member.forget(id) }
  @questions.retain((other, _) => other != id)
}

fn Member.forget(edit self, question: QuestionId) {
  claim differs_only_on(old self, self, question)
  claim @form?.instructions.get(question) is none

  @present_for.swap_remove(question)
  if edit @form is some(form) {
    form.withdrawn_from.swap_remove(question)
    form.instructions.swap_remove(question)
  }
}
