// Each control has to record its own edit and nothing more. What those edits do is proved, so these
// compare the whole saved meeting with one that's had the same edit made directly.
import test_tabs { BrowserTab, css }
import time
import ../driver { open_with, pick_holder, row, saved, show_question }
import ../rules/helpers { against, id_of, in_favor, march, meeting_of, motion }
import ../rules/meeting { Meeting, Question, Signature }

with test_tabs

// Ann's form has something of every kind to lose, and her marks differ from question to question.
fn marked_meeting() -> Meeting {
  var meeting = meeting_of("Ann>Bo Bo* Cy* Di>Ann")
  ann = id_of(meeting, "Ann")
  second = meeting.add_question(Question("Second"))
  third = meeting.add_question(Question("Third"))
  meeting.set_signed(ann, Signature { ..march(1), time: time.TimeOfDay.of(9, 30, 0) })
  meeting.instruct(ann, motion, against)
  meeting.instruct(ann, second, in_favor)
  meeting.set_withdrawn(ann, [second], true)
  meeting.set_present(ann, [third], true)
  meeting
}

test "each field in a member's panel records just what it says" {
  var meant = marked_meeting()
  (ann, questions) = (id_of(meant, "Ann"), meant.questions.keys())
  tab = open_with(meant)
  tab.click(row("Ann"))

  tab.type("Day signed", "2027-03-20")
  tab.focus("Name")
  meant.set_signed(ann, Signature { ..march(20), time: time.TimeOfDay.of(9, 30, 0) })
  expect saved(tab) == meant

  tab.type("Holder", "Cy")
  tab.press("enter")
  tab.click("It’s a correction")
  meant.correct_holder(ann, id_of(meant, "Cy"))
  expect saved(tab) == meant

  tab.type("Name", "Annie")
  tab.press("enter")
  tab.click("Eligible to vote")
  meant.rename(ann, "Annie")
  meant.set_eligible(ann, false)
  expect saved(tab) == meant

  // The first question is the one that's showing, so these mustn't go to it.
  tab.type("Instruction for question 3", "Against")
  tab.click("In the room for question 2")
  tab.click("Form withdrawn for question 3")
  meant.instruct(ann, questions[2], against)
  meant.set_present(ann, [questions[1]], true)
  meant.set_withdrawn(ann, [questions[2]], true)
  expect saved(tab) == meant

  for is_ticked in [true, false] {
    tab.click("Form withdrawn for all questions")
    meant.set_withdrawn(ann, questions, is_ticked)
    expect saved(tab) == meant
    tab.click("In the room for all questions")
    meant.set_present(ann, questions, is_ticked)
    expect saved(tab) == meant
  }
}

test "a drag, a tick and a suggested change record just what they say" {
  var meant = marked_meeting()
  (ann, second) = (id_of(meant, "Ann"), meant.questions.key_at(1))
  tab = open_with(meant)
  show_question(tab, 2)

  tab.drag(row("Ann"), row("Cy"))
  tab.click("It’s a correction")
  meant.correct_holder(ann, id_of(meant, "Cy"))
  expect saved(tab) == meant

  tab.click("Bo is in the room")
  meant.set_present(id_of(meant, "Bo"), [second], false)
  expect saved(tab) == meant

  tab.click(row("Di"))
  tab.click("Ann’s form were restored")
  meant.set_withdrawn(ann, [second], false)
  expect saved(tab) == meant
}

// A test's clock starts on the morning of March 1, 2027.
test "a new form is dated today, and numbered after every form that's been entered" {
  var meeting = meeting_of("Ann>Cy Bo>Cy Cy*")
  bo = id_of(meeting, "Bo")
  tab = open_with(meeting)
  tab.click(row("Bo"))
  tab.click("Remove form")
  tab.type("Holder", "Ann")
  tab.press("enter")
  expect saved(tab)?.form(bo) is some(form) and (form.signed, form.number) == (march(1), 3)
}

test "a new form records just what it says, whether by the panel, a drag or the keys" {
  set_time_limit(2m)
  var meant = marked_meeting()
  (ann, bo, cy) = (id_of(meant, "Ann"), id_of(meant, "Bo"), id_of(meant, "Cy"))

  // This puts Cy in the row above Ann, where the keys can reach.
  meant.entrust(cy, bo, Signature { ..march(1), time: time.TimeOfDay.of(8, 0, 0) })
  tab = open_with(meant)
  tab.click(row("Ann"))
  match each("panel", "drag", "keys") {
    "panel" => pick_holder(tab, "Cy")
    "drag" => tab.drag(row("Ann"), row("Cy"))
    else => tab.press("alt+shift+right")
  }

  tab.press("enter")
  expect saved(tab) == meant
  tab.type("The new form was signed on", "2027-03-20")
  if each(true, false) {
    tab.click("Clear these instructions")
    for question in meant.questions.keys() { meant.instruct(ann, question, none) }
  }

  tab.click("It’s a new form")
  meant.entrust(ann, cy, march(20))
  expect saved(tab) == meant
}

test "the questions' editor and the limits record just what they say" {
  var meant = marked_meeting()
  second = meant.questions.key_at(1)
  tab = open_with(meant)
  show_question(tab, 2)

  tab.click("Edit question")
  tab.type("Choice 1", "Aye")
  tab.click("Save")
  tab.click("It means the same")
  reworded = Question("Second", choices: ["Aye", "Against", "Abstain"])
  meant.revise_question(second, reworded, means_the_same: true)
  expect saved(tab) == meant

  tab.click("Edit question")
  tab.click("Remove question")
  meant.remove_question(second)
  expect saved(tab) == meant

  tab.click("Chain length: one more")
  tab.click("Votes held: one fewer")
  (meant.limits.handoffs, meant.limits.votes_held) = (3, 2)
  expect saved(tab) == meant
}
