// A meeting as the scrutineers have it on paper: its members, their proxy forms, its questions, the
// society's limits and the polls. Nothing here is worked out. count.stet and tally.stet do that.
import json { Json }
import time
import unicode
import ./duplicates { find_duplicate }
import ./poll { Poll }

part changes
part members
part polls
part questions
part reading

pub type MemberId = distinct Int
pub type QuestionId = distinct Int
pub type ChoiceId = distinct Int

pub data Question { title: Text, choices: Map<ChoiceId, Text> }

pub data Signature { day: time.Date, time: time.TimeOfDay? = none }

// A proxy form, by which a member passes on their own vote and any that were passed to them.
pub data Form {
  // Forms are numbered in the order that they're entered.
  number: Int,
  holder: MemberId,
  signed: Signature,
  instructions: Map<QuestionId, ChoiceId> = Map(),
  withdrawn_from: Set<QuestionId> = Set(),
  // It was withdrawn from every question that then had no poll.
  is_withdrawn_outright: Bool = false,
}

pub data Member {
  name: Text,
  is_eligible: Bool = true,
  present_for: Set<QuestionId> = Set(),
  form: Form? = none,
}

pub type Limit = Int where it >= 0, "Enter 0 or more."
pub type Headcount = Int where it >= 1, "Enter 1 or more."
pub type Percent = Int where 1 <= it <= 100, "Enter from 1 to 100."
pub type Quorum = members(Headcount) | percent(Percent) | more_than_half | one_third | two_thirds

pub data Limits {
  // How many times a vote may change hands.
  handoffs: Limit = 2,
  // How many votes someone may hold for others. Their own isn't one of them.
  votes_held: Limit = 3,
  quorum: Quorum = :percent(50),
}

pub type Meeting {
  pub title: Text,
  pub limits: Limits = Limits {},
  pub readonly questions: Map<QuestionId, Question>,
  pub readonly members: Map<MemberId, Member> = Map(),
  next_id: Int,
  pub readonly next_form_number: Int = 1,
  pub readonly polls: Map<QuestionId, Poll> = Map(),
}
  claim not @questions.is_empty()
  claim every _, question in @questions { question.can_be_put() }
  claim every id, _ in @questions { Int(id) < @next_id }
  claim every id, _ in @members { Int(id) < @next_id }
  // A form names another member of this meeting.
  claim every id, member in @members {
    if member.form is some(form) { form.holder != id and @members.has(form.holder) }
  }
  // An instruction is one of its question's choices.
  claim every _, member in @members {
    if member.form is some(form) {
      every question, choice in form.instructions {
        @questions.has(question) and @questions[question].choices.has(choice)
      }
    }
  }
  // Votes are explained by name, so everyone has a name of their own.
  claim every _, member in @members { key_of(member.name) is not none }
  claim every id: MemberId {
    every other: MemberId {
      if id != other and @members.has(id) and @members.has(other) {
        key_of(@members[id].name) != key_of(@members[other].name)
      }
    }
  }
  // The last tie-break is a form's number, so no two forms share one, and the next form to be
  // entered comes after them all.
  claim every id: MemberId {
    every other: MemberId {
      if id != other and @members.get(id)?.form is some(form) {
        @members.get(other)?.form?.number != form.number
      }
    }
  }
  claim every _, member in @members {
    if member.form is some(form) { form.number < @next_form_number }
  }
  // A reader can't try every pair of ids, so it tests these two, from which those claims follow.
  claim find_duplicate(@members, member => key_of(member.name)) is none
  claim find_duplicate(@members, member => member.form?.number) is none
  // A poll is on one of the questions, as that's worded, and no later member takes an id from it.
  claim every id, poll in @polls {
    poll.opening.question == id
      and @questions.get(id) is some(question)
      and question == poll.opening.asked()
  }
  claim every _, poll in @polls {
    every id, _ in poll.opening.meeting.members { Int(id) < @next_id }
  }

  // No member, form or question changes as the side effect of some other edit. These cover edits
  // that are added later too, and each exception has claims of its own.
  claim every pub method except [set_eligible] {
    keeps_of_members(old @members, @members, (was, now) => now.is_eligible == was.is_eligible)
  }
  claim every pub method except [set_present] {
    keeps_of_members(old @members, @members, (was, now) => {
      every question, _ in @questions {
        if (old @questions).has(question) {
          now.present_for.has(question) == was.present_for.has(question)
        }
      }
    })
  }
  claim every pub method except [entrust, correct_holder, remove_form, remove_member] {
    keeps_of_members(old @members, @members, (was, now) => now.form?.holder == was.form?.holder)
  }
  // A form that names another holder is a new one, numbered after the rest and not withdrawn.
  claim every pub method except [correct_holder] {
    keeps_of_forms(old @members, @members, (was, now) => {
      now.holder == was.holder
        or (now.number >= old @next_form_number and now.withdrawn_from.is_empty())
    })
  }
  claim every pub method except [entrust, set_signed] {
    keeps_of_forms(
      old @members,
      @members,
      (was, now) => now.signed == was.signed and now.number == was.number,
    )
  }
  claim every pub method except [entrust, set_withdrawn] {
    keeps_of_forms(old @members, @members, (was, now) => {
      every question, _ in @questions {
        if (old @questions).has(question) {
          now.withdrawn_from.has(question) == was.withdrawn_from.has(question)
        }
      }
    })
  }
  claim every pub method except [entrust, set_withdrawn] {
    keeps_of_forms(old @members, @members, (was, now) => {
      now.is_withdrawn_outright == was.is_withdrawn_outright
    })
  }
  // Whatever adds a question, it's an outright withdrawal that reaches it, and no other.
  claim every pub method {
    keeps_of_forms(old @members, @members, (was, now) => {
      every question, _ in @questions {
        if not (old @questions).has(question) {
          now.withdrawn_from.has(question) == was.is_withdrawn_outright
        }
      }
    })
  }
  claim every pub method except [instruct] {
    keeps_of_forms(old @members, @members, (was, now) => {
      every question, _ in @questions {
        now.instructions.get(question) == was.instructions.get(question)
      }
    })
  }
  claim every pub method except [remove_member] {
    every id, _ in old @members { @members.has(id) }
  }
  claim every pub method except [add_member, rename] {
    every id, member in @members { (old @members).get(id)?.name == member.name }
  }
  claim every pub method except [add_question, revise_question] {
    every id, question in @questions { identical((old @questions).get(id), some(question)) }
  }
  claim every pub method except [open_poll, advance_poll, cancel_poll] {
    identical(@polls, old @polls)
  }
  // Nothing is marked for a question that has a poll, though a new form has no withdrawals.
  claim every pub method {
    keeps_of_members(old @members, @members, (was, now) => {
      every question, _ in old @polls {
        now.present_for.has(question) == was.present_for.has(question)
      }
    })
  }
  claim every pub method {
    keeps_of_forms(old @members, @members, (was, now) => {
      every question, _ in old @polls {
        now.instructions.get(question) == was.instructions.get(question)
          and (now.number != was.number
            or now.withdrawn_from.has(question) == was.withdrawn_from.has(question))
      }
    })
  }

// Reading a file or a save tests the claims above, and refuses one that breaks any. The page reads
// them by `read_meeting`, which allows for an older one.
pub Meeting is Json { is_saved = true }

// A file or a save is refused if two names or choices have the same key, or if one is blank and so
// has none. A stricter key would lock people out of what they've saved, so edits use `look_of`.
pub fn key_of(wording: Str) -> Text? {
  if unicode.trim(wording).is_empty() { none } else { unicode.name_key(wording) }
}

// Two wordings that have the same look can't be told apart by a reader. One that shows nothing has
// no look.
pub fn look_of(wording: Str) -> Text? { visible_part(try key_of(wording)) }

fn visible_part(key: Str) -> Text? {
  var letters = ""
  for letter in key.chars {
    if not unicode.is_default_ignorable(letter) { letters.push_char(as_typed(letter)) }
  }

  words = unicode.words(letters)
  if words.is_empty() { none } else { unicode.name_key(words.join(" ")) }
}

// Phones and word processors put these apostrophes and hyphens in place of the keyboard's.
table as_typed(letter: Char) -> Char {
  '\u{2018}' or '\u{2019}' or '\u{2bc}' => '\''
  '\u{2010}' or '\u{2011}'              => '-'
  else                                  => letter
}

pub fn Question.new(title: Str, choices: [Text] = ["For", "Against", "Abstain"]) -> Question {
  var numbered = Map<ChoiceId, Text>()
  for index, label in choices { numbered[ChoiceId(index)] = label }
  Question { title, choices: numbered }
}

// A meeting always has a question, so it starts with one.
pub fn Meeting.new(title: Str, take question: Question) -> Meeting {
  require question.problem() is none

  var questions = Map<QuestionId, Question>()
  questions[QuestionId(0)] = question
  Meeting { title, questions, next_id: 1 }
}

// Returns none if these don't make a sound meeting.
pub fn Meeting.of_one_question(
  title: Str,
  limits: Limits,
  id: QuestionId,
  take question: Question,
  take members: Map<MemberId, Member>,
) -> Meeting? {
  claim if result is some(meeting) {
    meeting.title == title
      and meeting.limits == limits
      and identical(meeting.questions.get(id), some(question))
      and identical(meeting.members, members)
      and meeting.polls.is_empty()
  }

  var questions = Map<QuestionId, Question>()
  questions[id] = question
  var next_id = try Int(id).checked_add(1), next_form_number = 1
  for owner, member in members {
    if key_of(member.name) is none { return none }
    next_id = max(next_id, try Int(owner).checked_add(1))
    form = member.form else continue
    if form.holder == owner or not members.has(form.holder) { return none }
    if form.instructions.any((asked, choice) => asked != id or not question.choices.has(choice)) {
      return none
    }

    next_form_number = max(next_form_number, try form.number.checked_add(1))
  }

  is_sound = question.is_sound()
    and find_duplicate(members, member => key_of(member.name)) is none
    and find_duplicate(members, member => member.form?.number) is none
  if is_sound {
    Meeting { title, limits, questions, members, next_id, next_form_number }
  } else {
    none
  }
}

// New members, forms and choices are numbered upward, and no amount of use gets near the end. A
// file that was edited by hand might start there.
pub fn Meeting.has_numbers_to_spare(self) -> Bool {
  halfway = Int.max_value() / 2
  max(@next_id, @next_form_number) < halfway
    and @questions.all((_, question) => question.choices.all((id, _) => Int(id) < halfway))
}

pub fn Meeting.name(self, id: MemberId) -> Str { @members[id].name }

pub fn Meeting.form(self, id: MemberId) -> read Form? { (try @members.get(id)).form }

pub fn Meeting.is_eligible(self, id: MemberId) -> Bool {
  @members.get(id) is some(member) and member.is_eligible
}

pub fn Meeting.is_present(self, id: MemberId, question: QuestionId) -> Bool {
  @members.get(id) is some(member) and member.present_for.has(question)
}

pub fn Meeting.is_withdrawn(self, id: MemberId, question: QuestionId) -> Bool {
  @form(id) is some(form) and form.withdrawn_from.has(question)
}

// What this member wrote on their own form.
pub fn Meeting.instruction(self, id: MemberId, question: QuestionId) -> ChoiceId? {
  (try @form(id)).instructions.get(question)
}

// Questions are numbered from 1, in the order that they're put.
pub fn Meeting.number_of(self, question: QuestionId) -> Int {
  (@questions.position(question) else panic("no such question")) + 1
}
