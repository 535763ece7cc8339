import test_tabs { BrowserTab, css, open_tab }
import ../driver { pick_holder, row, saved, show_question, show_result }
import ../rules/sample { sample_meeting }

with test_tabs

fn mauds_card(tab: BrowserTab) -> List<Text> {
  show_result(tab, "Voting cards")
  tab.texts(css(".voting-card:first-child :is(li, .notice)"))
}

fn give_clara_to_maud() -> BrowserTab {
  tab = open_tab("/")
  tab.click(row("Clara Voss"))
  pick_holder(tab, "Maud Okafor")
  tab
}

test "another holder changes nothing until the question is answered, or if it's canceled" {
  tab = give_clara_to_maud()
  expect saved(tab) is none
  if each(true, false) { tab.click("Cancel") } else { tab.press("escape") }
  expect tab.count(css("dialog")) == 0
  expect tab.value("Holder") == "Dev Raman" and tab.is_disabled("Undo last change")
}

test "a new form goes behind those signed before it, with the old one's instructions" {
  tab = give_clara_to_maud()
  expect tab.texts(css("dialog li"))
    == ["1 Raise the plot rent by £5 For", "3 Allow hens on the plots Against"]
  expect tab.value("The new form was signed on") == "2027-03-01"
  tab.type("The new form was signed on", "2027-01-05")
  tab.click("It’s a new form")
  expect tab.texts(css(".handoff")) == ["Form no. 17, signed Jan 5, 2027 For"]
  expect mauds_card(tab) == [
    "Own vote Free",
    "Tom Bell For",
    "Ines Duarte via Tom Bell Against",
    "Hugh Lind Free",
    "Over the limit, and not to be cast: Otto Marsh, Priya Nair and Clara Voss",
  ]

  show_question(tab, 3)
  expect tab.texts(css(".handoff")) == ["Form no. 17, signed Jan 5, 2027 Against"]
  tab.click("Undo last change")
  expect saved(tab) == sample_meeting()
}

test "a corrected form keeps its place" {
  tab = give_clara_to_maud()
  tab.click("It’s a correction")
  expect tab.texts(css(".handoff")) == ["Form no. 5, signed Dec 4, 2026 For"]
  expect mauds_card(tab) == [
    "Own vote Free",
    "Tom Bell For",
    "Ines Duarte via Tom Bell Against",
    "Clara Voss For",
    "Over the limit, and not to be cast: Hugh Lind, Otto Marsh and Priya Nair",
  ]

  tab.click("Undo last change")
  expect saved(tab) == sample_meeting()
}

test "a new form isn't withdrawn because the old one was" {
  tab = open_tab("/")
  tab.resize(1280, 1200)
  tab.drag(row("Yusuf Demir"), row("Dev Raman"))
  tab.click("It’s a new form")
  expect tab.texts(css(".agenda-standing"))
    == ["Quorum met · 14 of 20", "Quorum met · 16 of 20", "No quorum · 12 of 20"]
  for number in 1..=3 {
    expect not tab.is_checked("Form withdrawn for question {number}")
  }

  show_question(tab, 3)
  expect tab.texts(css(".ending strong")) == ["Holder absent."]
}

test "clearing a new form's instructions frees that member's vote, and nobody else's" {
  tab = open_tab("/")
  tab.click(row("Tom Bell"))
  pick_holder(tab, "Sofia Petrov")
  tab.click("Clear these instructions")
  tab.click("It’s a new form")
  show_result(tab, "Voting cards")
  expect tab.texts(css(".voting-card:nth-child(3) :is(h3, li)"))
    == ["Sofia Petrov", "Own vote Free", "Ines Duarte via Tom Bell Against", "Tom Bell Free"]
}
