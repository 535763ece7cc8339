import json
import ./helpers { against, id_of, in_favor, march, meeting_of, motion }

test "a name can't be blank, or someone else's in another spelling" {
  var meeting = meeting_of("Zoë Bo")
  expect meeting.add_member(" \u{a0}") fails NameProblem.blank
  expect meeting.add_member(" ZOË ") fails NameProblem.taken("Zoë")
  expect meeting.rename(id_of(meeting, "Bo"), "zoë") fails NameProblem.taken("Zoë")
  meeting.rename(id_of(meeting, "Bo"), " BO ")
  expect meeting.members.values().map(member => member.name) == ["Zoë", "BO"]
}

test "correcting the holder keeps the rest of the form" {
  var meeting = meeting_of("Ann>Bo Bo Cy")
  (ann, cy) = (id_of(meeting, "Ann"), id_of(meeting, "Cy"))
  meeting.instruct(ann, motion, against)
  meeting.correct_holder(ann, cy)
  expect meeting.form(ann) is some(form) and form.holder == cy and form.signed == march(1)
  expect meeting.instruction(ann, motion) == against
}

test "correcting the date doesn't revive a withdrawn form" {
  var meeting = meeting_of("Ann>Bo Bo*")
  ann = id_of(meeting, "Ann")
  meeting.set_withdrawn(ann, [motion], true)
  meeting.set_signed(ann, march(20))
  expect meeting.form(ann)?.signed == march(20) and meeting.is_withdrawn(ann, motion)
}

test "a form that's withdrawn from every question, and then restored, binds as it did" {
  var meeting = meeting_of("Ann>Bo Bo*")
  ann = id_of(meeting, "Ann")
  second = meeting.add_question(Question("Second"))
  meeting.instruct(ann, motion, against)
  meeting.instruct(ann, second, in_favor)
  before = copy meeting
  meeting.set_withdrawn(ann, [motion, second], true)
  expect meeting.is_withdrawn(ann, motion) and meeting.is_withdrawn(ann, second)
  meeting.set_withdrawn(ann, [motion, second], false)
  expect meeting == before
}

test "nobody can hold their own vote, or instruct what isn't on the ballot" {
  var meeting = meeting_of("Ann>Bo Bo")
  ann = id_of(meeting, "Ann")
  meeting.entrust(ann, ann, march(2))
  meeting.correct_holder(ann, ann)
  meeting.instruct(ann, motion, ChoiceId(7))
  expect meeting == meeting_of("Ann>Bo Bo")
}

test "removing a holder removes just the forms that named them" {
  var meeting = meeting_of("Ann>Bo Bo>Cy Cy Di>Ann")
  (ann, bo) = (id_of(meeting, "Ann"), id_of(meeting, "Bo"))
  expect meeting.remove_member(bo) fails NotAgreed {}
  meeting.remove_member(bo, agreed: [ann])
  holders = meeting.members.map((_, member) => member.form.map(form => meeting.name(form.holder)))
  expect holders == [none, none, some("Ann")]
}

test "a meeting reads back from JSON, unless a form names a stranger" {
  meeting = meeting_of("Ann>Bo Bo*")
  text = json.encode(meeting)
  expect json.try_decode<Meeting>(text) == meeting
  expect json.try_decode<Meeting>(text.replace(`"holder":2`, `"holder":9`)) is none
}

test "a new question carries on the last one's attendance, and only an outright withdrawal" {
  var meeting = meeting_of("Ann>Cy Bo>Cy Cy* Di*")
  (ann, bo, cy, di) = (MemberId(1), MemberId(2), MemberId(3), MemberId(4))
  meeting.set_withdrawn(ann, [motion], true)
  second = meeting.add_question(Question("Second"))
  meeting.set_withdrawn(bo, [second], true)
  meeting.set_present(di, [second], false)
  third = meeting.add_question(Question("Third"))
  expect meeting.is_withdrawn(ann, third) and not meeting.is_withdrawn(bo, third)
  expect meeting.is_present(cy, third) and not meeting.is_present(di, third)
}

test "a question needs a title and two different choices" {
  var meeting = meeting_of("")
  expect meeting.add_question(Question(" ")) fails QuestionProblem.no_title
  expect meeting.add_question(Question("Q", choices: ["A"])) fails QuestionProblem.too_few_choices
  expect meeting.add_question(Question("Q", choices: ["A", " "])) fails QuestionProblem.blank_choice
  expect meeting.add_question(Question("Q", choices: ["A", "a "])) fails QuestionProblem.repeated(
    "a"
  )
  expect meeting == meeting_of("")
}

test "a choice that's written on a form can be reworded, but not dropped" {
  var meeting = meeting_of("Ann>Bo Bo*")
  meeting.instruct(id_of(meeting, "Ann"), motion, against)
  meeting.revise_question(motion, Question("Motion", choices: ["Aye", "No"]), means_the_same: true)
  var question = copy meeting.questions[motion]
  question.choices.swap_remove(against)
  question.choices[ChoiceId(5)] = "Later"
  expect meeting.revise_question(motion, question) fails QuestionProblem.instructed("No")
}

test "only the words that an instruction was written for need vouching for" {
  var meeting = meeting_of("Ann>Bo Bo*")
  meeting.revise_question(motion, Question("Dues", choices: ["Aye", "No"]))
  meeting.instruct(id_of(meeting, "Ann"), motion, against)
  meeting.revise_question(motion, Question("DUES", choices: ["Yes", "NO", "Later"]))
  expect meeting.revise_question(motion, Question("Fees", choices: [
    "Aye", "Nay",
  ])) fails QuestionProblem.reworded([
    Rewording { was: "DUES", now: "Fees" },
    Rewording { was: "NO", now: "Nay" },
  ])
}

test "retyping the choices in another order can't turn an instruction into another" {
  var meeting = meeting_of("Ann>Bo Bo*")
  meeting.instruct(id_of(meeting, "Ann"), motion, against)
  for retyped in ["Against For Abstain", "Aye FOR Abstain", "For No against"] {
    question = Question("Motion", choices: retyped.words().list().map(word => Text(word)))
    expect meeting.revise_question(motion, question) fails QuestionProblem.instructed("Against")
  }

  // Nobody wrote either of these two, so they may change places.
  expect meeting.revise_question(motion, Question("Motion", choices: [
    "Abstain", "AGAINST", "For",
  ])) succeeds
}

test "removing a question leaves the others as they were, and the last one stays" {
  var meeting = meeting_of("Ann>Bo Bo*")
  second = meeting.add_question(Question("Second"))
  meeting.instruct(id_of(meeting, "Ann"), second, against)
  meeting.remove_question(second)
  meeting.remove_question(motion)
  expect meeting.questions.keys() == [motion]
    and meeting.members == meeting_of("Ann>Bo Bo*").members
}

expect Question("Q").unbound_label() == "Free"
expect Question("Q", choices: ["FREE", "no  instruction"]).unbound_label() == "(No instruction)"
