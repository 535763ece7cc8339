import test_tabs { becomes_true, css, open_tab }
import ../driver {
  enter_card, enter_six_returns, open_file, open_poll, open_with, polling, save_elsewhere, saved,
  show_result, totals,
}
import ../rules/helpers { against, id_of, meeting_of, motion, open_as_offered }
import ../rules/sample { sample_meeting }

with test_tabs

test "the running totals follow each return, correction and taking back" {
  tab = polling()
  expect totals(tab) == "0 For, 0 Against, 0 Abstain, 0 blank, 13 unreturned, 7 unused"
  expect tab.texts(css(".on-card")) == [
    "2 free + 1 For + 1 Against",
    "1 free + 2 For",
    "1 free",
    "1 free + 1 Abstain",
    "2 free",
    "1 free",
  ]
  enter_six_returns(tab)
  expect totals(tab) == "8 For, 4 Against, 1 Abstain, 0 blank, 0 unreturned, 7 unused"
  expect tab.texts(css(".agenda-poll")) == ["Poll open · all cards in"]
    and tab.texts(css(".cards-out")) == ["Every card is in."]

  tab.click("Enter Alice Thorne’s card")
  expect tab.value("Free votes for For") == "2"
  tab.type("Free votes for For", "1")
  tab.press("enter")
  tab.click("Take back Dev Raman’s card")
  enter_card(tab, "Rosa Quill", "", "0")
  expect totals(tab) == "4 For, 3 Against, 1 Abstain, 2 blank, 3 unreturned, 7 unused"
  expect tab.texts(css(".returned"))
    == ["1 For 1 Against", "Still out", "1 Against", "1 For", "1 For 1 blank", "1 blank"]
  expect tab.texts(css(".cards-out")) == ["Still out: Dev Raman"]
  for _ in 0..3 { tab.click("Undo last change") }
  expect totals(tab) == "8 For, 4 Against, 1 Abstain, 0 blank, 0 unreturned, 7 unused"
}

test "only whole numbers from 0 are taken, and no more than the card has" {
  tab = polling()
  before = saved(tab)
  for (in_favor, opposed, reason) in [
    ("2", "1", "only 2 free votes"),
    ("-1", "", "whole numbers"),
    ("3", "-1", "whole numbers"),
    ("1.5", "", "whole numbers"),
    ("1e0", "", "whole numbers"),
    ("one", "", "whole numbers"),
    ("9223372036854775807", "9223372036854775807", "only 2 free votes"),
    ("99999999999999999999", "", "only 2 free votes"),
  ] {
    enter_card(tab, "Alice Thorne", in_favor, opposed)
    expect tab.has_text(css("dialog .alert"), reason) and saved(tab) == before
    tab.click("Cancel")
  }
}

test "one click returns a card that has no free votes, and a card is found by its holder" {
  var meeting = meeting_of("Ann>O’Neil O’Neil* Cy*")
  meeting.set_eligible(id_of(meeting, "O’Neil"), false)
  meeting.instruct(id_of(meeting, "Ann"), motion, against)
  tab = open_with(meeting)
  open_poll(tab)
  expect tab.texts(css(".holder")) == ["O’Neil", "Cy"]
  tab.type("Find a card", "o'ne")
  expect becomes_true(2s, () => tab.texts(css(".holder")) == ["O’Neil"])
  tab.double_click("Return O’Neil’s card")
  expect totals(tab) == "0 For, 1 Against, 0 Abstain, 0 blank, 1 unreturned, 0 unused"
  expect tab.texts(css(".returned")) == ["Returned"]
}

test "returns outlast a reload and a file, unless that gives a card too many" {
  set_time_limit(2m)
  tab = polling()
  enter_card(tab, "Maud Okafor", "1", "1")
  tab.click("All For on Dev Raman’s card")
  expected = "5 For, 2 Against, 0 Abstain, 0 blank, 6 unreturned, 7 unused"
  tab.reload()
  expect totals(tab) == expected

  tab.click("Download a copy")
  file = tab.downloads()[0].text()
  for control in ["New", "Blank meeting", "Replace"] { tab.click(control) }
  dev = Int(id_of(sample_meeting(), "Dev Raman"))
  expect file.contains("[{dev},[[0,1]]]")
  open_file(tab, file.replace("[{dev},[[0,1]]]", "[{dev},[[0,2]]]"))
  expect tab.has_text(css(".toast"), "That file isn’t a meeting") and totals(tab) == ""
  open_file(tab, file)
  expect totals(tab) == expected
  expect tab.texts(css(".cards-out"))
    == ["Still out: Sofia Petrov, Jonah Pike, Alice Thorne and Rosa Quill"]
}

test "a return isn't recorded once a second tab has canceled the poll, and the page says so" {
  (tab, second) = (polling(), open_tab("/"))
  tab.click("Enter Sofia Petrov’s card")
  tab.type("Free votes for Against", "1")
  for control in ["Cancel the poll", "Discard the poll"] { second.click(control) }
  notice = "Another tab has canceled the poll, so what you entered for Sofia Petrov isn’t recorded."
  expect tab.texts(css("dialog .alert")) == [notice]
  tab.click("Record the return")
  expect tab.has_text(css(".toast"), notice) and saved(tab) == sample_meeting()
}

test "a tab that slept enters nothing in a poll that's gone, is another, or has moved on" {
  set_time_limit(2m)
  var meeting = meeting_of("Ann* Bo>Ann Cy>Ann")
  ann = id_of(meeting, "Ann")
  open_as_offered(edit meeting, motion)
  tab = open_with(meeting)
  show_result(tab, "Returns")
  what = each("canceled", "canceled and opened", "declared", "changed")
  match what {
    "declared" => meeting.advance_poll(motion, :declare([ann]))
    "changed" => meeting.advance_poll(motion, :enter(ann, Given()))
    else => meeting.cancel_poll(motion)
  }

  if what == "canceled and opened" {
    meeting.limits.votes_held = 2
    open_as_offered(edit meeting, motion)
  }

  save_elsewhere(tab, meeting, is_heard: false)
  if each(true, false) {
    tab.click("All For on Ann’s card")
  } else {
    enter_card(tab, "Ann", "1", "")
  }

  expect tab.has_text(css(".toast"), "Another tab has {what.cut(' ').0}") and saved(tab) == meeting
}

test "two tabs may enter different cards at once" {
  (tab, second) = (polling(), open_tab("/"))
  show_result(second, "Returns")
  tab.click("Enter Sofia Petrov’s card")
  tab.type("Free votes for Against", "1")
  second.click("All For on Alice Thorne’s card")
  tab.click("Record the return")
  for either in [tab, second] {
    expect totals(either) == "2 For, 1 Against, 0 Abstain, 0 blank, 10 unreturned, 7 unused"
  }
}
