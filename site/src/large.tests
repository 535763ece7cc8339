// Ten polls of 2,000 members have to fit in what a browser will keep.
import json
import test_tabs { css }
import time
import ./driver { admit, open_with, saved_text, show_question, totals }
import ./rules/helpers { against, given, in_favor, march, open_as_offered }
import ./rules/meeting { Meeting, Question, Signature }

with test_tabs

// Each of 500 holders is in the room and has three forms, all timed and with an instruction on
// every question. So each question has 750 instructed votes For and 750 Against.
fn large_meeting() -> Meeting {
  var meeting = Meeting("Large", Question("Question 1"))
  for number in 2..=10 { _ = meeting.add_question(Question("Question {number}")) }
  questions = meeting.questions.keys()
  signed = Signature { ..march(1), time: time.TimeOfDay.of(9, 30, 0) }
  for group in 0..500 {
    holder = meeting.add_member("Margaret Featherstonehaugh {group}")
    meeting.set_present(holder, questions, true)
    for place in 0..3 {
      id = meeting.add_member("Bartholomew Cholmondeley {group}-{place}")
      meeting.entrust(id, holder, signed)
      choice = if (group + place) % 2 == 0 { in_favor } else { against }
      for question in questions { meeting.instruct(id, question, choice) }
    }
  }

  meeting
}

// On question 1, 246 of the free votes are For and the rest Against. Each later one has one more.
fn declared_meeting() -> Meeting {
  var meeting = large_meeting()
  for earlier, question in meeting.questions.keys() {
    open_as_offered(edit meeting, question)
    for at, holder in meeting.polls[question].cards_out() {
      meeting.advance_poll(
        question,
        :enter(holder, given(if at < 246 + earlier { [1] } else { [0, 1] })),
      )
    }

    meeting.advance_poll(question, :declare([]))
  }

  meeting
}

test "ten declared polls of 2,000 members are saved, and are the same after a reload" {
  set_time_limit(5m)
  var meeting = declared_meeting()
  whole = json.encode(meeting)
  expect whole.size < 4_000_000

  // The page declares the last one, so it's the page's own save that's reloaded.
  meeting.advance_poll(meeting.questions.key_at(9), :reopen)
  tab = open_with(meeting)
  show_question(tab, 10)
  tab.click("Declare the result")
  expect saved_text(tab) == whole
  tab.reload()
  expect tab.texts(css(".agenda-poll"))
    == List.filled(5, Text("Not carried")) + List.filled(5, Text("Carried"))
  for number in 1..=10 {
    show_question(tab, number)
    expect totals(tab)
      == "{995 + number} For, {1005 - number} Against, 0 Abstain, 0 blank, 0 unreturned, 0 unused"
  }
}

test "everyone who was absent from ten polls of 2,000 members can come late" {
  set_time_limit(5m)
  var meeting = large_meeting()
  absent = meeting.members.keys().filter(id => meeting.form(id) is not none)
  for question in meeting.questions.keys() {
    open_as_offered(edit meeting, question)
    for id in absent[1..] {
      meeting.advance_poll(question, :admit(id))
      meeting.advance_poll(question, :enter(id, given([0, 1])))
    }
  }

  tab = open_with(meeting)
  admit(tab, "Bartholomew Cholmondeley 0-0")
  tab.reload()
  expect tab.texts(css(".verdict .late")) == ["1,500 latecomers"]
  expect totals(tab) == "0 For, 1499 Against, 0 Abstain, 0 blank, 501 unreturned, 0 unused"
}
