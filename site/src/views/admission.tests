// Admitting a latecomer, and taking that back. The figures were worked out by hand from the sample.
import test_tabs { BrowserTab, css, open_tab }
import ../driver {
  admit, enter_six_returns, open_poll, open_with, pick_latecomer, polling, row, save_elsewhere,
  saved, show_question, show_result, totals,
}
import ../rules/helpers { id_of, motion, open_as_offered, polled_sample }
import ../rules/poll { Step }
import ../rules/sample { sample_meeting }

with test_tabs

fn late_returns(tab: BrowserTab) -> List<Text> { tab.texts(css(".returns .holder:has(+ .late)")) }

fn refusal(tab: BrowserTab) -> Text { tab.texts(css("dialog .alert")).join("") }

test "a latecomer has a seventh card to return, with one free vote" {
  tab = polling()
  before = saved(tab)
  admit(tab, "Walter Finch")
  expect tab.count(css(".holder")) == 7 and late_returns(tab) == ["Walter Finch"]
  expect tab.texts(css(".late + .on-card")) == ["1 free"]
  expect tab.texts(css(".poll h3")) == ["Poll open · 7 cards out"]
  expect totals(tab) == "0 For, 0 Against, 0 Abstain, 0 blank, 14 unreturned, 6 unused"
  tab.click("Undo last change")
  expect saved(tab) == before
}

test "declaring asks about a late card, and locks the admissions until a reopening" {
  set_time_limit(2m)
  tab = polling()
  enter_six_returns(tab)
  admit(tab, "Yusuf Demir")
  tab.click("Declare the result")
  expect tab.has_text(css("dialog"), "Still out: Yusuf Demir.")
  tab.click("Declare")
  expect tab.texts(css(".poll h3")) == ["Carried"]
  expect totals(tab) == "8 For, 4 Against, 1 Abstain, 0 blank, 1 unreturned, 6 unused"
  expect tab.texts(css(".result-sheet li")) == ["Yusuf Demir’s card: Yusuf Demir"]
  expect not tab.is_visible("Admit a latecomer")
    and tab.has_text(css(".poll"), "To admit a latecomer, reopen the poll.")
  show_result(tab, "Returns")
  expect tab.is_disabled("Take back Yusuf Demir’s admission")

  tab.click("Reopen")
  admit(tab, "Walter Finch")
  expect late_returns(tab) == ["Yusuf Demir", "Walter Finch"]
}

test "it's the opening that decides who can be admitted, and the others are told why not" {
  set_time_limit(2m)
  var meeting = sample_meeting()
  (walter, edith) = (id_of(meeting, "Walter Finch"), id_of(meeting, "Edith Crane"))
  meeting.set_eligible(walter, false)
  meeting.limits.quorum = :members(1)
  open_as_offered(edit meeting, motion)
  meeting.set_eligible(walter, true)
  meeting.set_eligible(edith, false)
  meeting.rename(edith, "Edie Stork")
  meeting.remove_member(id_of(meeting, "Yusuf Demir"))
  _ = meeting.add_member("Zed")
  tab = open_with(meeting)
  tab.click("Admit a latecomer")
  for (name, reason) in [
    ("Maud Okafor", "They were in the room"),
    ("Zed", "They weren’t on the roll"),
    ("Walter Finch", "They weren’t eligible"),
  ] {
    pick_latecomer(tab, name)
    expect refusal(tab) == "{name} can’t be admitted. {reason} when the poll opened."
    expect saved(tab) == meeting
  }

  pick_latecomer(tab, "Edie")
  admit(tab, "Yusuf")
  show_result(tab, "Returns")
  expect late_returns(tab) == ["Yusuf Demir", "Edith Crane"]
}

test "an admission is taken back only while its card is out, and that can be undone" {
  tab = polling()
  admit(tab, "Walter Finch")
  tab.click("All For on Walter Finch’s card")
  returned = saved(tab)
  tab.click("Take back Walter Finch’s admission")
  expect tab.is_visible("That card has been returned. Take back its return first.")
  expect saved(tab) == returned

  tab.click("Take back Walter Finch’s card")
  tab.click("Take back Walter Finch’s admission")
  expect tab.count(css(".holder")) == 6 and totals(tab).ends_with(" 13 unreturned, 7 unused")
  tab.click("Undo last change")
  expect late_returns(tab) == ["Walter Finch"]
  expect totals(tab) == "0 For, 0 Against, 0 Abstain, 0 blank, 14 unreturned, 6 unused"
}

test "an admission is for one poll, and goes when that's canceled" {
  set_time_limit(2m)
  tab = polling()
  show_question(tab, 2)
  open_poll(tab)
  before = saved(tab) else panic("the polls are saved")
  admit(tab, "Yusuf Demir")
  expect tab.count(css(".holder")) == 7 and totals(tab).ends_with(" 16 unreturned, 4 unused")
  expect saved(tab)?.members == before.members
  show_question(tab, 1)
  expect tab.count(css(".holder")) == 6 and totals(tab).ends_with(" 7 unused")
  expect tab.texts(css(".agenda-standing"))[2] == "No quorum · 12 of 20"

  show_question(tab, 2)
  tab.click("Cancel the poll")
  expect tab.has_text(css("dialog"), "Its 0 returns and its 1 admission would be discarded")
  tab.click("Discard the poll")
  open_poll(tab)
  expect tab.count(css(".holder")) == 6 and late_returns(tab) == [] and saved(tab) == before
}

test "nobody is admitted once a second tab has declared the poll, and the page says so" {
  (tab, second) = (polling(), open_tab("/"))
  tab.click("Admit a latecomer")
  for control in ["Declare the result", "Declare"] { second.click(control) }
  declared = saved(second)
  notice = "Another tab has declared the result, so nobody is admitted."
  expect refusal(tab) == notice
  pick_latecomer(tab, "Walter Finch")
  expect refusal(tab) == notice and saved(tab) == declared
}

test "a tab that slept admits nobody to a poll that's gone, is another, or has moved on" {
  set_time_limit(2m)
  var meeting = polled_sample()
  tab = open_with(meeting)
  tab.click("Admit a latecomer")
  (what, reason) = each(
    ("declared", "declared the result"),
    ("canceled", "canceled the poll"),
    ("opened again", "canceled the poll"),
    ("admitted", "a late card already"),
    ("cast", "cast on Maud Okafor’s card"),
  )

  match what {
    "declared" => meeting.advance_poll(motion, :declare(meeting.members.keys()))
    "admitted" => meeting.advance_poll(motion, :admit(id_of(meeting, "Hugh Lind")))
    "cast" => meeting.advance_poll(motion, :enter(id_of(meeting, "Maud Okafor"), Map()))
    else => meeting.cancel_poll(motion)
  }

  if what == "opened again" {
    meeting.limits.votes_held = 4
    open_as_offered(edit meeting, motion)
  }

  save_elsewhere(tab, meeting, is_heard: false)
  pick_latecomer(tab, "Hugh Lind")
  expect refusal(tab).contains(reason) and saved(tab) == meeting
}

test "a vote that a holder has cast is only moved once that return is taken back" {
  set_time_limit(2m)
  tab = polling()
  enter_six_returns(tab)
  before = saved(tab)
  admit(tab, "Ben Thorne")
  expect refusal(tab).contains("cast on Alice Thorne’s card") and saved(tab) == before
  for control in ["Cancel", "Take back Alice Thorne’s card"] { tab.click(control) }
  admit(tab, "Ben Thorne")
  expect tab.has_text(css(".toast"), "Tell Alice Thorne not to cast that vote.")
  tab.click("All For on Alice Thorne’s card")
  tab.click("All Against on Ben Thorne’s card")
  expect totals(tab) == "7 For, 5 Against, 1 Abstain, 0 blank, 0 unreturned, 7 unused"
}

test "a member who was over the limit of a returned card is admitted, and that can be taken back" {
  set_time_limit(2m)
  tab = polling()
  tab.click("All For on Maud Okafor’s card")
  admit(tab, "Priya Nair")
  expect tab.is_visible("Priya Nair has a late card.") and not tab.screen().contains("Tell Maud")
  expect totals(tab) == "3 For, 1 Against, 0 Abstain, 0 blank, 10 unreturned, 6 unused"
  tab.click("Take back Priya Nair’s admission")
  expect totals(tab) == "3 For, 1 Against, 0 Abstain, 0 blank, 9 unreturned, 7 unused"
}

test "a return isn't recorded once a second tab has moved a vote off its card" {
  (tab, second) = (polling(), open_tab("/"))
  tab.click("Enter Maud Okafor’s card")
  tab.type("Free votes for For", "1")
  admit(second, "Hugh Lind")
  admitted = saved(second)
  tab.click("Record the return")
  expect tab.has_text(css(".toast"), "Another tab has changed this card") and saved(tab) == admitted
}

test "a double click takes back one admission" {
  tab = polling()
  for name in ["Noor Haddad", "Felix Grant"] { admit(tab, name) }
  tab.double_click("Take back Noor Haddad’s admission")
  expect late_returns(tab) == ["Felix Grant"]
}

test "a tab that slept takes back no admission once it's declared, or either card is in" {
  set_time_limit(2m)
  var meeting = polled_sample(latecomers: ["Ben Thorne"])
  ben = id_of(meeting, "Ben Thorne")
  tab = open_with(meeting)
  show_result(tab, "Returns")
  (step, reason) = each(
    (Step.declare(meeting.members.keys()), "Another tab has declared"),
    (Step.enter(ben, Map()), "That card has been returned"),
    (Step.enter(id_of(meeting, "Alice Thorne"), Map()), "Alice Thorne’s card, which has been"),
  )

  meeting.advance_poll(motion, step)
  save_elsewhere(tab, meeting, is_heard: false)
  tab.click("Take back Ben Thorne’s admission")
  expect tab.has_text(css(".toast"), reason) and saved(tab) == meeting
}

// Maud has been told not to cast Tom's vote, which he had bound to For.
fn tied_with_toms_card_out() -> BrowserTab {
  tab = polling()
  for name in ["Tom Bell", "Walter Finch"] { admit(tab, name) }
  for holder in ["Maud Okafor", "Sofia Petrov", "Rosa Quill", "Walter Finch"] {
    tab.click("All Against on {holder}’s card")
  }

  for holder in ["Dev Raman", "Jonah Pike", "Alice Thorne"] {
    tab.click("All For on {holder}’s card")
  }

  tab
}

test "an admission isn't taken back while the card that its vote would go back to is in" {
  set_time_limit(2m)
  tab = tied_with_toms_card_out()
  (tied, before) = ("6 For, 6 Against, 1 Abstain, 0 blank, 1 unreturned, 6 unused", saved(tab))
  expect totals(tab) == tied
  tab.click("Take back Tom Bell’s admission")
  expect totals(tab) == tied and saved(tab) == before
  expect tab.is_visible(
    "Their vote would go back to Maud Okafor’s card, which has been returned. Take back that return first."
  )

  for control in ["Declare the result", "Declare"] { tab.click(control) }
  expect tab.texts(css(".poll h3")) == ["Not carried"]
}

test "any other admission can be taken back, and so can that one once the return has been" {
  set_time_limit(2m)
  tab = tied_with_toms_card_out()
  admit(tab, "Edith Crane")
  tab.click("Take back Edith Crane’s admission")
  expect late_returns(tab) == ["Tom Bell", "Walter Finch"]
  tab.click("Take back Maud Okafor’s card")
  tab.click("Take back Tom Bell’s admission")
  expect tab.has_text(css(".toast"), "That vote is on Maud Okafor’s card again.")
  tab.click("All Against on Maud Okafor’s card")
  expect totals(tab) == "7 For, 6 Against, 1 Abstain, 0 blank, 0 unreturned, 6 unused"
}

test "no run of clicks and typing breaks a poll that has latecomers" {
  set_time_limit(5m)
  tab = open_with(polled_sample(latecomers: ["Tom Bell", "Sam Ito", "Noor Haddad"]))
  tab.click(row("Tom Bell"))
  show_result(tab, each("Voting cards", "Returns"))
  tab.run_random_steps(40)
}

test "the late cards and their returns fit a phone" {
  tab = open_with(polled_sample(latecomers: ["Tom Bell"]))
  tab.resize(360, 740)
  for name in ["Voting cards", "Returns"] {
    show_result(tab, name)
    expect not tab.overflows_horizontally(css("html"))
  }
}
