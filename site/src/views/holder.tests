import test_tabs { BrowserTab, css, open_tab }
import ../driver { open_with, pick_holder, row, save_elsewhere, saved, show_question, show_result }
import ../rules/helpers { against, id_of, meeting_of, motion }
import ../rules/sample { sample_meeting }

with test_tabs

fn mauds_card(tab: BrowserTab) -> List<Text> {
  show_result(tab, "Voting cards")
  tab.texts(css(".voting-card:first-child :is(li, .notice)"))
}

fn give_clara_to_maud() -> BrowserTab {
  tab = open_tab("/")
  tab.click(row("Clara Voss"))
  pick_holder(tab, "Maud Okafor")
  tab
}

test "another holder changes nothing until the question is answered, or if it's canceled" {
  tab = give_clara_to_maud()
  expect saved(tab) is none
  if each(true, false) { tab.click("Cancel") } else { tab.press("escape") }
  expect tab.count(css("dialog")) == 0
  expect tab.value("Holder") == "Dev Raman" and tab.is_disabled("Undo last change")
}

test "a new form goes behind those signed before it, with the old one's instructions" {
  tab = give_clara_to_maud()
  expect tab.texts(css("dialog li"))
    == ["1 Raise the plot rent by £5 For", "3 Allow hens on the plots Against"]
  expect tab.value("The new form was signed on") == "2027-03-01"
  tab.type("The new form was signed on", "2027-01-05")
  tab.click("It’s a new form")
  expect tab.texts(css(".handoff")) == ["Form no. 17, signed Jan 5, 2027 For"]
  expect mauds_card(tab) == [
    "Own vote Free",
    "Tom Bell For",
    "Ines Duarte via Tom Bell Against",
    "Hugh Lind Free",
    "Over the limit, and not to be cast: Otto Marsh, Priya Nair and Clara Voss",
    "This question has no quorum.",
  ]

  show_question(tab, 3)
  expect tab.texts(css(".handoff")) == ["Form no. 17, signed Jan 5, 2027 Against"]
  tab.click("Undo last change")
  expect saved(tab) == sample_meeting()
}

test "a corrected form keeps its place" {
  tab = give_clara_to_maud()
  tab.click("It’s a correction")
  expect tab.texts(css(".handoff")) == ["Form no. 5, signed Dec 4, 2026 For"]
  expect mauds_card(tab) == [
    "Own vote Free",
    "Tom Bell For",
    "Ines Duarte via Tom Bell Against",
    "Clara Voss For",
    "Over the limit, and not to be cast: Hugh Lind, Otto Marsh and Priya Nair",
    "This question has no quorum.",
  ]

  tab.click("Undo last change")
  expect saved(tab) == sample_meeting()
}

test "a new form isn't withdrawn because the old one was" {
  tab = open_tab("/")
  tab.resize(1280, 1200)
  tab.drag(row("Yusuf Demir"), row("Dev Raman"))
  tab.click("It’s a new form")
  expect tab.texts(css(".agenda-standing"))
    == ["Quorum met · 14 of 20", "Quorum met · 16 of 20", "No quorum · 12 of 20"]
  for number in 1..=3 {
    expect not tab.is_checked("Form withdrawn for question {number}")
  }

  show_question(tab, 3)
  expect tab.texts(css(".ending strong")) == ["Holder absent."]
}

test "clearing a new form's instructions frees that member's vote, and nobody else's" {
  tab = open_tab("/")
  tab.click(row("Tom Bell"))
  pick_holder(tab, "Sofia Petrov")
  tab.click("Clear these instructions")
  tab.click("It’s a new form")
  show_result(tab, "Voting cards")
  expect tab.texts(css(".voting-card:nth-child(3) :is(h3, li)"))
    == ["Sofia Petrov", "Own vote Free", "Ines Duarte via Tom Bell Against", "Tom Bell Free"]
}

test "choosing the holder that a form names already asks nothing, and changes nothing" {
  tab = open_tab("/")
  tab.click(row("Clara Voss"))
  pick_holder(tab, "Dev")
  expect tab.count(css("dialog")) == 0 and tab.is_disabled("Undo last change")
}

test "a new form needs a whole date, but a correction needs none and clears nothing" {
  tab = give_clara_to_maud()
  tab.type("The new form was signed on", each("", "0027-01-05"))
  tab.click("Clear these instructions")
  tab.click("It’s a new form")
  expect saved(tab) is none
  tab.click("It’s a correction")
  expect tab.texts(css(".handoff")) == ["Form no. 5, signed Dec 4, 2026 For"]
}

test "on a phone the question is asked over the member's sheet" {
  tab = open_with(meeting_of("Ann>Bo Bo Cy"))
  tab.resize(360, 1400)
  if each(true, false) {
    tab.drag(row("Ann"), row("Cy"))
  } else {
    tab.click(row("Ann"))
    pick_holder(tab, "Cy")
  }

  expect not tab.overflows_horizontally(css(".holder-question"))
  tab.click("It’s a new form")
  expect tab.value("Holder") == "Cy"
}

test "turning a tablet doesn't put the member's sheet over the question" {
  tab = give_clara_to_maud()
  tab.resize(800, 1100)
  tab.click("It’s a new form")
  expect tab.has_text(css(".member-sheet"), "Form no. 17")
}

test "a form that another tab has entered isn't replaced unasked" {
  tab = open_with(meeting_of("Ann Bo Cy"))
  tab.click(row("Ann"))
  theirs = meeting_of("Ann>Bo Bo Cy")
  save_elsewhere(tab, theirs, is_heard: false)
  pick_holder(tab, "Cy")
  expect tab.is_visible("It’s a new form") and saved(tab) == theirs
}

test "the question is dropped if another tab changes what it's about" {
  set_time_limit(2m)
  var theirs = meeting_of("Ann>Bo Bo Cy")
  (ann, cy) = (id_of(theirs, "Ann"), id_of(theirs, "Cy"))
  tab = open_with(theirs)
  tab.click(row("Ann"))
  pick_holder(tab, "Cy")
  if each(true, false) {
    theirs.instruct(ann, motion, against)
  } else {
    theirs.remove_member(each(ann, cy))
  }

  is_heard = each(true, false)
  save_elsewhere(tab, theirs, is_heard: is_heard)
  if not is_heard { tab.click(each("It’s a new form", "It’s a correction")) }
  expect tab.count(css("dialog")) == 0 and saved(tab) == theirs
  expect tab.has_text(css(".toast"), "Another tab has changed that form")
}
