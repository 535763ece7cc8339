// Declaring, reopening and canceling a poll. The figures were worked out by hand from the sample.
import test_tabs { BrowserTab, css, open_tab }
import ../driver {
  admit, enter_card, enter_six_returns, open_poll, open_with, polling, row, save_elsewhere, saved,
  show_question, show_result, totals,
}
import ../rules/helpers { meeting_of, motion, open_as_offered }
import ../rules/meeting { Meeting }
import ../rules/poll { Step }

with test_tabs

const first_result = "8 For, 4 Against, 1 Abstain, 0 blank, 0 unreturned, 7 unused"

fn with_six_returns(share: Str? = none) -> BrowserTab {
  tab = polling(share: share)
  enter_six_returns(tab)
  tab
}

// The panel and the list of questions have to agree.
fn is_announced(tab: BrowserTab, words: Str) -> Bool {
  tab.texts(css(".poll h3, .agenda-poll")) == [words, words]
}

test "the six returns carry question 1, but not by three quarters" {
  set_time_limit(2m)
  (share, words) = each(
    (none, "Carried"),
    (some("at least two thirds"), "Carried"),
    (some("at least three quarters"), "Not carried"),
  )
  tab = with_six_returns(share: share)
  tab.click("Declare the result")
  expect is_announced(tab, words) and totals(tab) == first_result
}

test "a declared poll is locked, until it's reopened and corrected" {
  set_time_limit(2m)
  (share, last_words) = each((none, "Carried"), (some("at least two thirds"), "Not carried"))
  tab = with_six_returns(share: share)
  tab.click("Declare the result")
  show_result(tab, "Returns")
  expect tab.count(css(".returns .controls button")) == 30
  expect tab.count(css(".returns .controls button:enabled")) == 0

  tab.click("Reopen")
  for (in_favor, opposed) in [("2", "1"), ("-1", ""), ("1.5", "")] {
    enter_card(tab, "Alice Thorne", in_favor, opposed)
    expect tab.count(css("dialog .alert")) == 1 and totals(tab) == first_result
    tab.click("Cancel")
  }

  enter_card(tab, "Alice Thorne", "", "2")
  tab.click("Declare the result")
  expect is_announced(tab, "Not carried")
  expect totals(tab) == "6 For, 6 Against, 1 Abstain, 0 blank, 0 unreturned, 7 unused"

  tab.click("Reopen")
  enter_card(tab, "Alice Thorne", "1", "")
  tab.click("Declare the result")
  expect is_announced(tab, last_words)
  expect totals(tab) == "7 For, 4 Against, 1 Abstain, 1 blank, 0 unreturned, 7 unused"
}

test "declaring asks about a card that's out, which then casts nothing" {
  tab = with_six_returns()
  tab.click("Take back Dev Raman’s card")
  tab.click("Declare the result")
  expect tab.has_text(css("dialog"), "Still out: Dev Raman.")
  tab.click("Go back")
  expect is_announced(tab, "Poll open · 1 card out")
  for control in ["Declare the result", "Declare"] { tab.click(control) }
  expect is_announced(tab, "Carried")
  expect totals(tab) == "5 For, 4 Against, 1 Abstain, 0 blank, 3 unreturned, 7 unused"
  expect tab.texts(css(".agenda-standing"))[0] == "Quorum met · 13 of 20"
}

test "with no card returned, nothing is carried and nobody wins" {
  tab = open_tab("/")
  for number in [2, 1] {
    show_question(tab, number)
    open_poll(tab)
    for control in ["Declare the result", "Declare"] { tab.click(control) }
  }

  expect tab.texts(css(".agenda-poll")) == ["Not carried", "Nobody wins"]
  expect totals(tab) == "0 For, 0 Against, 0 Abstain, 0 blank, 13 unreturned, 7 unused"
}

fn tied_election() -> BrowserTab {
  tab = open_tab("/")
  show_question(tab, 2)
  open_poll(tab)
  (for_alice, for_dev) =
    (["Maud Okafor", "Sofia Petrov", "Alice Thorne"], ["Dev Raman", "Walter Finch"])
  for holder in for_alice { tab.click("All Alice Thorne on {holder}’s card") }
  for holder in for_dev { tab.click("All Dev Raman on {holder}’s card") }
  tab.click("All Abstain on Rosa Quill’s card")
  tab
}

test "an election is tied, won, or left to the instructed votes" {
  set_time_limit(2m)
  tab = tied_election()
  tab.click("Declare the result")
  expect is_announced(tab, "Tied between Alice Thorne and Dev Raman")
  expect totals(tab) == "7 Alice Thorne, 7 Dev Raman, 1 Abstain, 0 blank, 0 unreturned, 5 unused"

  for control in ["Reopen", "All Dev Raman on Rosa Quill’s card", "Declare the result"] {
    tab.click(control)
  }

  expect is_announced(tab, "Dev Raman wins")
  expect totals(tab) == "7 Alice Thorne, 8 Dev Raman, 0 Abstain, 0 blank, 0 unreturned, 5 unused"

  tab.click("Reopen")
  for holder in tab.texts(css(".holder")) { tab.click("All Abstain on {holder}’s card") }
  tab.click("Declare the result")
  expect is_announced(tab, "Tied between Alice Thorne and Dev Raman")
  expect totals(tab) == "2 Alice Thorne, 2 Dev Raman, 11 Abstain, 0 blank, 0 unreturned, 5 unused"
}

test "a latecomer breaks a tie, and canceling then names all that would be discarded" {
  set_time_limit(2m)
  tab = tied_election()
  expect totals(tab).starts_with("7 Alice Thorne, 7 Dev Raman, ")
  admit(tab, "Hugh Lind")
  for control in ["All Dev Raman on Hugh Lind’s card", "Declare the result"] { tab.click(control) }
  expect is_announced(tab, "Dev Raman wins")
  expect totals(tab) == "7 Alice Thorne, 8 Dev Raman, 1 Abstain, 0 blank, 0 unreturned, 4 unused"
  tab.click("Cancel the poll")
  expect tab.has_text(
    css("dialog"),
    "Its 7 returns, its 1 admission and its result would be discarded",
  )
}

test "later edits reach question 1 only once its poll is canceled" {
  set_time_limit(2m)
  tab = with_six_returns()
  tab.type("Votes held", "1")
  tab.press("enter")
  show_result(tab, "Outline")
  tab.click(row("Tom Bell"))
  tab.type("Name", "Thomas Bell")
  tab.press("enter")
  for control in [
    row("Maud Okafor"),
    "Remove member",
    "Remove",
    row("Priya Nair"),
    "In the room for all questions",
  ] {
    tab.click(control)
  }

  expect tab.texts(css(".agenda-standing"))[..2]
    == ["Quorum met · 13 of 20", "No quorum · 10 of 19"]
  expect tab.has_text(css(".ending"), "Over the holding limit.")

  show_result(tab, "Voting cards")
  expect tab.texts(css(".voting-card:first-child :is(h3, .total b, li button)"))
    == ["Maud Okafor", "4", "Tom Bell", "Ines Duarte", "Hugh Lind"]
  tab.click("Declare the result")
  expect is_announced(tab, "Carried") and totals(tab) == first_result

  for control in ["Cancel the poll", "Discard the poll"] { tab.click(control) }
  expect tab.texts(css(".agenda-standing"))[0] == "No quorum · 8 of 19"
  expect tab.has_text(css(".ending"), "Priya Nair is absent")
  tab.click("Undo last change")
  expect is_announced(tab, "Carried") and totals(tab) == first_result
}

test "each step of a poll is undone by itself" {
  tab = open_with(meeting_of("Ann*"))
  var stages: List<Meeting?> = [saved(tab)]
  open_poll(tab)
  for control in ["All For on Ann’s card", "Declare the result", "Reopen", "Take back Ann’s card"] {
    stages.push(saved(tab))
    tab.click(control)
  }

  for stage in reverse stages {
    expect saved(tab) != stage
    tab.click("Undo last change")
    expect saved(tab) == stage
  }
}

test "declaring asks again if another tab takes a card back, and stops if it cancels the poll" {
  var meeting = meeting_of("Ann* Bo*")
  ann = meeting.members.key_at(0)
  open_as_offered(edit meeting, motion)
  meeting.advance_poll(motion, :enter(ann, Map()))
  tab = open_with(meeting)
  is_heard = each(true, false)
  tab.click("Declare the result")
  meeting.advance_poll(motion, :take_back(ann))
  save_elsewhere(tab, meeting, is_heard: is_heard)
  tab.click("Declare")
  expect tab.has_text(css("dialog"), "Still out: Ann and Bo.") and saved(tab) == meeting

  meeting.cancel_poll(motion)
  save_elsewhere(tab, meeting, is_heard: is_heard)
  tab.click("Declare")
  expect tab.has_text(css(".toast"), "has no poll") and saved(tab) == meeting
}

test "canceling asks first, and again if another tab has changed the poll" {
  var meeting = meeting_of("Ann* Bo")
  open_as_offered(edit meeting, motion)
  tab = open_with(meeting)
  tab.click("Cancel the poll")
  tab.click("Keep it")
  expect saved(tab) == meeting

  tab.click("Cancel the poll")
  meeting.advance_poll(motion, :enter(meeting.members.key_at(0), Map()))
  save_elsewhere(tab, meeting, is_heard: each(true, false))
  tab.click("Discard the poll")
  expect tab.has_text(css("dialog"), "Its 1 return would be discarded") and saved(tab) == meeting
  tab.click("Discard the poll")
  expect saved(tab) == meeting_of("Ann* Bo")
  tab.click("Undo")
  expect saved(tab) == meeting
}

test "a tab that slept asks about the poll that it shows, and then about the one that's saved" {
  var meeting = meeting_of("Ann* Bo")
  open_as_offered(edit meeting, motion)
  tab = open_with(meeting)
  meeting.advance_poll(motion, :enter(meeting.members.key_at(0), Map()))
  save_elsewhere(tab, meeting, is_heard: false)
  tab.click("Cancel the poll")
  expect tab.has_text(css("dialog"), "Its 0 returns would be discarded")
  tab.click("Discard the poll")
  expect tab.has_text(css("dialog"), "Its 1 return would be discarded") and saved(tab) == meeting

  meeting.cancel_poll(motion)
  save_elsewhere(tab, meeting, is_heard: false)
  tab.click("Discard the poll")
  expect tab.count(css("dialog, .toast")) == 0 and saved(tab) == meeting
}

test "declaring doesn't ask again if another tab enters a card, or declares without one more" {
  var meeting = meeting_of("Ann* Bo* Cy*")
  ids = meeting.members.keys()
  open_as_offered(edit meeting, motion)
  meeting.advance_poll(motion, :enter(ids[0], Map()))
  tab = open_with(meeting)
  tab.click("Declare the result")
  for step in each(
    [Step.enter(ids[1], Map())][..],
    [Step.take_back(ids[0]), Step.declare(ids)][..],
  ) {
    meeting.advance_poll(motion, step)
  }

  save_elsewhere(tab, meeting, is_heard: false)
  tab.click("Declare")
  meeting.advance_poll(motion, :declare(ids))
  expect tab.count(css("dialog, .toast")) == 0 and saved(tab) == meeting
  expect tab.is_visible(css(".result-sheet"))
}
