// Nothing that's shown for a question with a poll may follow a later edit.
import test_tabs { BrowserTab, becomes_true, css }
import ../driver { open_with, row, save_elsewhere, saved, show_question, show_result }
import ../rules/helpers { id_of, march, motion, open_as_offered, polled_sample }
import ../rules/meeting { Meeting }
import ../rules/sample { sample_meeting }

with test_tabs

// Each kind of edit is here, and each would show on question 1 if it had no poll.
fn upheaval(take meeting: Meeting) -> Meeting {
  meeting.title = "Chess Club"
  (meeting.limits.handoffs, meeting.limits.votes_held, meeting.limits.quorum) = (1, 1, :members(30))
  meeting.remove_member(id_of(meeting, "Maud Okafor"), agreed: meeting.members.keys())
  meeting.remove_form(id_of(meeting, "Clara Voss"))
  meeting.entrust(id_of(meeting, "Yusuf Demir"), id_of(meeting, "Dev Raman"), march(1))
  meeting.entrust(id_of(meeting, "Walter Finch"), id_of(meeting, "Dev Raman"), march(1))
  meeting.correct_holder(id_of(meeting, "Noor Haddad"), id_of(meeting, "Dev Raman"))
  meeting.set_signed(id_of(meeting, "Wren Abara"), march(1))
  meeting.set_eligible(id_of(meeting, "Rosa Quill"), true)
  for id in meeting.members.keys() { meeting.rename(id, "New {meeting.name(id)}") }
  _ = meeting.add_member("Zed")
  meeting
}

fn all_of_question_1(tab: BrowserTab) -> List<Text> {
  var shown = tab.texts(css(".summary, .guide button")) + tab.texts(css(".agenda-standing"))[..1]
  shown.push(tab.attribute(css(".seat:first-child"), "data-tip") else "")
  for (name, part) in [
    ("Map", ".vote-map"), ("Voting cards", ".voting-card"), ("Unused votes", ".unused, .footnote"),
    ("Outline", ".member"),
  ] {
    show_result(tab, name)
    shown += tab.texts(css(part))
  }

  for name in ["Priya Nair", "Wren Abara", "Clara Voss", "Yusuf Demir", "Walter Finch"] {
    tab.click(row(name))
    shown += tab.texts(css(".journey"))
    shown.push(
      "{tab.count(css(".marks .current :is(input, select):disabled"))} {tab.count(css(".marks .current :checked"))}"
    )
    if name != "Walter Finch" { shown.push(tab.value("Instruction for question 1")) }
  }

  tab.click("Close")
  shown
}

test "every view of a question stays as it was at the opening" {
  set_time_limit(2m)
  tab = open_with(polled_sample())
  before = all_of_question_1(tab)
  save_elsewhere(tab, upheaval(polled_sample()))
  expect tab.value("Society’s name") == "Chess Club"
  expect all_of_question_1(tab) == before
}

test "the cards keep their question's number" {
  var meeting = sample_meeting()
  open_as_offered(edit meeting, meeting.questions.key_at(1))
  meeting.remove_question(motion)
  tab = open_with(meeting)
  show_result(tab, "Voting cards")
  expect tab.texts(css(".voting-card header small"))[0] == "Larkhill Allotment Society · Question 2"
}

test "those who have joined, left or been renamed can be found, and are in the table" {
  tab = open_with(upheaval(polled_sample()))
  for (typed, shown) in [
    ("Zed", "wasn’t on the roll"),
    ("Maud", "Removed from the roll"),
    ("New Tom", "as Tom Bell wrote"),
  ] {
    tab.type("Find a member", typed)
    tab.press("enter")
    expect tab.has_text(css(".member-panel"), shown)
  }

  show_result(tab, "All questions")
  for (typed, cells) in [
    ("Maud", ["Maud Okafor (removed)", "In person", "Not on the roll"]),
    ("Tom", ["New Tom Bell", "→ Maud Okafor For", "Absent with no form"]),
    ("Zed", ["Zed", "Not on the roll", "Absent with no form"]),
  ] {
    tab.type("Search the members", typed)
    expect becomes_true(
      2s,
      () => tab.texts(css("tbody :is(th, td):nth-child(-n+3)"))
        == cells[..].map(cell => Text(cell)),
    )
  }
}

test "the question can't be edited, marked or dragged, and offers no changes" {
  tab = open_with(polled_sample())
  tab.click(row("Priya Nair"))
  for control in [
    "Edit question",
    "Priya Nair is in the room",
    "In the room for question 1",
    "Form withdrawn for question 1",
    "Instruction for question 1",
  ] {
    expect tab.is_disabled(control)
  }

  expect tab.count(css(".remedy")) == 0
  tab.drag(row("Walter Finch"), row("Dev Raman"))
  expect tab.has_text(css(".toast"), "The poll has fixed this outline")
    and saved(tab) == polled_sample()
  show_question(tab, 2)
  tab.click(row("Hugh Lind"))
  expect tab.count(css(".remedy")) > 0 and tab.is_enabled("Edit question")
}

test "ticks for all questions skip the poll, from the panel, the outline and a pasted list" {
  var meant = polled_sample()
  (priya, others) = (id_of(meant, "Priya Nair"), meant.questions.keys()[1..])
  tab = open_with(meant)
  tab.click(row("Priya Nair"))
  for is_ticked in [true, false] {
    for control in ["In the room for all questions", "Form withdrawn for all questions"] {
      tab.click(control)
      expect tab.is_checked(control) == is_ticked
    }

    meant.set_present(priya, others, is_ticked)
    meant.set_withdrawn(priya, others, is_ticked)
    expect saved(tab) == meant
  }

  show_question(tab, 2)
  tab.type(css(".reach select"), "every question")
  tab.click("Priya Nair is in the room")
  tab.click("Add members")
  tab.paste(css("textarea"), "Zed")
  tab.click("New members who aren’t nested are in the room")
  tab.click("Add to the roll")
  for id in [priya, meant.add_member("Zed")] { meant.set_present(id, others, true) }
  expect saved(tab) == meant
}

test "switching the quorum's unit goes by today's roll and quorum, and not the poll's" {
  var meeting = polled_sample()
  meeting.limits.quorum = :percent(25)
  tab = open_with(meeting)
  tab.type("Quorum unit", "members")
  expect tab.value("Quorum") == "5"
}

test "an editor that was open before another tab's poll can't reword or remove the question" {
  tab = open_with(sample_meeting())
  tab.click("Edit question")
  tab.type("Question", "Lower the rent")
  save_elsewhere(tab, polled_sample(), is_heard: each(true, false))
  tab.click(each("Save", "Remove question"))
  expect tab.has_text(css("dialog .alert"), "This question has a poll")
    and saved(tab) == polled_sample()
}

test "a suggested change does nothing if another tab has opened the poll" {
  tab = open_with(sample_meeting())
  tab.click(row("Priya Nair"))
  save_elsewhere(tab, polled_sample(), is_heard: false)
  tab.click(css(".remedy", showing: each("came in person", "votes held")))
  expect saved(tab) == polled_sample() and tab.count(css(".toast, .remedy")) == 0
}

test "no run of clicks and typing breaks a page whose poll and roll have parted" {
  set_time_limit(5m)
  tab = open_with(upheaval(polled_sample()))
  tab.click(row("Maud Okafor"))
  show_result(tab, each("Outline", "Map", "Returns", "All questions"))
  tab.run_random_steps(40)
}

test "every tab survives another tab's canceling of the poll, and its return" {
  set_time_limit(3m)
  var declared = upheaval(polled_sample())
  declared.advance_poll(motion, :declare(declared.polls[motion].cards_out()))
  var canceled = copy declared
  canceled.cancel_poll(motion)
  tab = open_with(declared)
  tab.click(row("Maud Okafor"))
  for name in [
    "Map", "Voting cards", "Unused votes", "Returns", "Result sheet", "All questions", "Outline",
  ] {
    show_result(tab, name)
    for (meeting, standing) in [(canceled, "No quorum"), (declared, "Quorum met")] {
      save_elsewhere(tab, meeting)
      expect tab.texts(css(".verdict strong")) == [standing]
    }
  }
}
