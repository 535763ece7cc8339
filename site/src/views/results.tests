// What has to hold of several of a question's tabs at once. Each tab's own tests are beside it.
import test_tabs { css }
import ../driver { open_with, show_result }
import ../rules/helpers { id_of, in_favor, meeting_of, motion }
import ../rules/meeting { Question }

with test_tabs

test "a long choice is shown in full, on paper and on a phone, but for the outline's rows" {
  set_time_limit(2m)
  var meeting = meeting_of("Ann>Cy Bo Cy*")
  choices: List<Text> = ["Approve the amendment as proposed", "Approve the amendment with changes"]
  meeting.revise_question(motion, Question("Motion", choices: choices))
  meeting.instruct(id_of(meeting, "Ann"), motion, in_favor)
  tab = open_with(meeting)
  tab.resize(360, 740)
  show_result(tab, each("Voting cards", "Unused votes", "All questions"))
  for is_printing in [false, true] {
    tab.set_printing(is_printing)
    expect not tab.overflows_horizontally(css(".choice"))
    expect not tab.overflows_horizontally(css("html"))
  }
}

test "with nothing to list, each tab says so" {
  tab = open_with(meeting_of(""))
  show_result(tab, "Voting cards")
  expect tab.has_text(css(".empty"), "Nobody in the room has a vote to cast.")
  show_result(tab, "Unused votes")
  expect tab.has_text(css(".empty"), "No vote is left unused")
}
