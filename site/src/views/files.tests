import json
import test_tabs { BrowserTab, css, open_tab }
import ../driver { open_file, outline, save_elsewhere, saved_text, turnout }
import ../rules/meeting { Meeting, Question }

with test_tabs

fn start_new(tab: BrowserTab, kind: Str) {
  tab.click("New")
  tab.click(kind)
}

test "a downloaded meeting opens in another browser" {
  tab = open_tab("/")
  tab.click("Walter Finch is in the room")
  tab.click("Download a copy")
  other = open_tab("/", browser: "other")
  start_new(other, "Blank meeting")
  expect outline(other) == []
  open_file(other, tab.downloads()[0].text())
  expect turnout(other) == "6 in person, 9 by proxy, 5 unused" and outline(other) == outline(tab)
}

test "a file that isn't a sound meeting changes nothing" {
  tab = open_tab("/")
  tab.click("Download a copy")
  sound = tab.downloads()[0].text()
  names_a_stranger = sound.replace(`"holder":3,`, `"holder":99,`)
  has_namesakes = sound.replace("Tom Bell", "Hugh Lind")
  repeats_a_number = sound.replace(`"number":3,`, `"number":4,`)
  for text in ["", "name,holder", names_a_stranger, has_namesakes, repeats_a_number] {
    tab.reload()
    open_file(tab, text)
    expect tab.has_text(css(".toast"), "That file isn’t a meeting")
      and tab.is_disabled("Undo last change")
  }
}

test "a file that's refused is told why, as is one whose numbers leave no room to go on" {
  set_time_limit(2m)
  tab = open_tab("/")
  tab.click("Download a copy")
  (sound, largest) = (tab.downloads()[0].text(), Int.max_value())
  (before, after, reason) = each(
    ("Tom Bell", "Hugh Lind", `breaks a rule on "members"`),
    ("2026-12-02", "2026-12-32", "must be a date"),
    (`"next_id":24`, "\"next_id\":{largest}", "too large"),
    (`"next_form_number":17`, "\"next_form_number\":{largest}", "too large"),
    (`[2,"Abstain"]]}]]`, "[{largest},\"Abstain\"]]\}]]", "too large"),
  )

  expect sound.contains(before)
  open_file(tab, sound.replace(before, after))
  expect tab.has_text(css(".toast"), reason) and tab.is_disabled("Undo last change")
}

test "someone's own work is only replaced once they agree" {
  tab = open_tab("/")
  tab.click("Votes held: one more")
  start_new(tab, "Sample meeting")
  tab.click("Cancel")
  expect tab.value("Votes held") == "4"
  start_new(tab, "Sample meeting")
  tab.click("Replace")
  expect tab.value("Votes held") == "3"
}

test "a meeting with questions but no members yet isn't replaced unasked" {
  tab = open_tab("/")
  start_new(tab, "Blank meeting")
  tab.click("Add a question")
  tab.type("Question", "Paint the shed")
  tab.click("Save")
  start_new(tab, "Sample meeting")
  tab.reload()
  expect tab.texts(css(".agenda-title")) == ["The first motion", "Paint the shed"]
}

type Work = none_yet | title | limit | quorum | wording | question | member

fn do_work(edit meeting: Meeting, work: Work) {
  match work {
    :none_yet => {}
    :title => meeting.title = "Chess Club"
    :limit => meeting.limits.handoffs = 1
    :quorum => meeting.limits.quorum = :members(9)
    :wording => meeting.revise_question(meeting.questions.key_at(0), Question("Paint the shed"))
    :question => _ = meeting.add_question(Question("Paint the shed"))
    :member => _ = meeting.add_member("Ann")
  }
}

test "New and Open ask first just when there's work to lose, even if a second tab did it" {
  set_time_limit(2m)
  tab = open_tab("/")
  start_new(tab, "Blank meeting")
  blank = saved_text(tab) else panic("the blank meeting is saved")
  work = each(Work.all)
  var meeting = json.decode<Meeting>(blank)
  do_work(edit meeting, work)
  save_elsewhere(tab, meeting, is_heard: each(true, false))
  if each(true, false) { start_new(tab, "Sample meeting") } else { open_file(tab, blank) }
  expect tab.is_visible("Replace") == (work != :none_yet)
}
