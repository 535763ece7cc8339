import test_tabs { css, open_tab }
import ../driver {
  open_poll, open_with, polling, save_elsewhere, saved, show_question, show_result,
}
import ../rules/helpers { against, in_favor, meeting_of, motion, open_as_offered }
import ../rules/sample { sample_meeting }

with test_tabs

test "a motion is offered for question 1 and an election for question 2, and both may be open" {
  tab = polling()
  expect tab.has_text(
    css(".poll-rule"),
    "A motion, in which “For” needs more than half of the deciding votes. “Abstain” is an abstention",
  )
  show_question(tab, 2)
  open_poll(tab)
  expect tab.has_text(
    css(".poll-rule"),
    "An election, in which most votes wins. “Abstain” is an abstention",
  )
  expect tab.texts(css(".agenda-poll")) == ["Poll open · 6 cards out", "Poll open · 6 cards out"]
  for _ in 0..2 { tab.click("Undo last change") }
  expect saved(tab) == sample_meeting()
}

test "the rule that's chosen is the one recorded, but the motion's choice can't be the abstention" {
  var meant = sample_meeting()
  tab = open_with(meant)
  tab.click("Open the poll")
  tab.type("The motion’s choice", "Against")
  tab.type("Share of the deciding votes that it needs", "at least three quarters")
  tab.type("Abstention", "Against")
  tab.click("Open with this rule")
  expect tab.has_text(css("dialog .alert"), "can’t also be the abstention") and saved(tab) == meant

  (label, abstention) = each(("For", some(in_favor)), ("No choice is an abstention", none))
  tab.type("Abstention", label)
  is_election = each(true, false)
  if is_election { tab.type("Decided as", "an election, where most votes wins") }
  tab.click("Open with this rule")
  moved = Motion { choice: against, needs: :three_quarters }
  meant.open_poll(motion, Rule {
    contest: if is_election { :election } else { :motion(moved) },
    abstention,
  })

  expect saved(tab) == meant
}

test "a poll needs a quorum, and then locks just its own question" {
  tab = open_tab("/")
  show_question(tab, 3)
  expect tab.is_disabled("Open the poll") and tab.has_text(css(".poll"), "12 of the 13 needed")
  tab.click("Dev Raman is in the room")
  open_poll(tab)
  expect tab.texts(css(".agenda-standing"))[2] == "Quorum met · 15 of 20"
  show_result(tab, "Outline")
  tab.type("Find a member", "Clara Voss")
  tab.press("enter")
  expect tab.is_disabled("Edit question") and tab.is_disabled("Instruction for question 3")
  tab.type("Instruction for question 1", "Against")
  show_question(tab, 1)
  expect tab.texts(css(".tally li")) == ["1 For", "3 Against", "1 Abstain", "8 Free"]
}

test "a poll isn't opened if another tab has cost it the quorum, or reworded its question" {
  var meeting = meeting_of("Ann* Bo")
  tab = open_with(meeting)
  tab.click("Open the poll")
  is_reworded = each(true, false)
  if is_reworded {
    meeting.revise_question(motion, Question("Motion", choices: ["Against", "For"]))
  } else {
    meeting.limits.quorum = :members(2)
  }

  save_elsewhere(tab, meeting, is_heard: false)
  tab.click("Open with this rule")
  expect tab.has_text(css("dialog .alert"), if is_reworded { "Another tab" } else { "no quorum" })
  expect saved(tab) == meeting
  if is_reworded {
    tab.click("Open with this rule")
    open_as_offered(edit meeting, motion)
    expect saved(tab) == meeting
  }
}
