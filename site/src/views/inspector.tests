import test_tabs { BrowserTab, css, open_tab }
import time
import ../driver {
  open_with, outline, pick_holder, row, save_elsewhere, saved, saved_text, show_question, turnout,
}
import ../rules/helpers { id_of, march, meeting_of, motion }
import ../rules/meeting { Signature }

with test_tabs

fn ending(tab: BrowserTab) -> Text { tab.texts(css(".ending")).join("") }

test "choosing a holder enters a form, and may close a circle" {
  tab = open_with(meeting_of("Anna* Ann Bo"))
  tab.click(row("Bo"))
  pick_holder(tab, "ann")
  expect outline(tab) == ["Anna In person", "Ann Absent with no form", ". Bo Holder absent"]
  tab.click(row("Ann"))
  pick_holder(tab, "Bo")
  expect outline(tab)
    == ["Anna In person", "Ann names Bo Goes in a circle", ". Bo Goes in a circle"]
  tab.click("Remove form")
  expect tab.value("Holder") == "" and ending(tab).starts_with("Absent with no form.")
}

test "a holder is found by how their name reads, and the one with that very name comes first" {
  tab = open_with(meeting_of("O’Neill O’Neil Zoe Zoë Bo"))
  tab.click(row("Bo"))
  for (typed, holder) in [("o'neil", "O’Neil"), ("zoë", "Zoë"), ("zoe", "Zoe")] {
    pick_holder(tab, typed)
    expect tab.value("Holder") == holder
    tab.click("Remove form")
  }
}

test "a holder who is half typed, or is the member, changes nothing" {
  tab = open_tab("/")
  tab.click(row("Tom Bell"))
  pick_holder(tab, "Tom Bell")
  tab.type("Holder", "Sof")
  tab.focus("Name")
  expect tab.value("Holder") == "Maud Okafor" and tab.is_disabled("Undo last change")
}

test "an earlier signature takes the last place under the limit" {
  tab = open_tab("/")
  tab.click(row("Priya Nair"))
  tab.type("Day signed", "2026-12-07")
  tab.focus("Name")
  expect ending(tab)
    .ends_with("Hugh Lind signed on the same day, but form no. 3 was entered before no. 4.")
  tab.type("Time signed", "10:30")
  tab.focus("Name")
  expect outline(tab)[3..5] == [". Priya Nair → Maud Okafor", ". Hugh Lind Over the holding limit"]
  expect tab.has_text(css(".handoff"), "Form no. 4, signed Dec 7, 2026, 10:30")
  for _ in 0..2 { tab.click("Undo last change") }
  expect (tab.value("Day signed"), tab.value("Time signed")) == ("2026-12-14", "")
}

test "a day that's cleared or half typed isn't saved" {
  tab = open_tab("/")
  tab.click(row("Priya Nair"))
  for typed in ["", "0020-12-14"] {
    tab.type("Day signed", typed)
    tab.focus("Name")
    expect tab.value("Day signed") == "2026-12-14" and tab.is_disabled("Undo last change")
  }
}

// The field has three parts: the hour, the minute, and AM or PM. Only Chromium draws them.
test "a form keeps its time until every part of that is erased" {
  set_time_limit(2m)
  var meeting = meeting_of("Ann>Bo Bo*")
  meeting.set_signed(id_of(meeting, "Ann"), Signature {
    ..march(1),
    time: time.TimeOfDay.of(9, 30, 0),
  })

  tab = open_with(meeting)
  tab.click(row("Ann"))
  expect tab.bounding_box("Time signed").width > 0.0
  tab.focus("Time signed")
  erased = each(1..=3)
  for part in 0..erased {
    if part > 0 { tab.press("right") }
    tab.press("backspace")
  }

  if each(true, false) { tab.press("enter") } else { tab.focus("Name") }
  expect tab.has_text(css(".handoff"), "9:30") == (erased < 3)
  expect tab.value("Time signed") == if erased < 3 { "09:30" } else { "" }
}

test "a withdrawal is for one question, or for all" {
  tab = open_tab("/")
  tab.click(row("Tom Bell"))
  tab.click("Form withdrawn for question 1")
  expect outline(tab)[1..5] == [
    ". Tom Bell Form withdrawn",
    ". . Ines Duarte Form withdrawn",
    ". Hugh Lind → Maud Okafor",
    ". Priya Nair → Maud Okafor",
  ]

  show_question(tab, 2)
  expect ending(tab).starts_with("By proxy.")
  tab.click("Form withdrawn for all questions")
  expect ending(tab).starts_with("Form withdrawn.")
    and tab.is_checked("Form withdrawn for question 3")
}

test "an instruction outlasts the next holder's, and is set aside by attending" {
  tab = open_tab("/")
  tab.click(row("Otto Marsh"))
  tab.type("Instruction for question 1", "Against")
  expect ending(tab).ends_with("It must be cast as “Against”, as Otto Marsh wrote.")
  tab.click("In the room for all questions")
  expect ending(tab)
    == "In person. Otto Marsh is in the room and votes in person. That overrides the form naming Clara Voss."
  expect outline(tab)[7..9]
    == [". . Otto Marsh holds 1 In person", ". . . Wren Abara Against → Otto Marsh"]
  tab.click("In the room for question 1")
  expect tab.is_checked("In the room for question 2")
    and not tab.is_checked("In the room for all questions")
  tab.type("Instruction for question 1", "None")
  expect ending(tab).ends_with("It must be cast as “For”, as Clara Voss wrote.")
}

test "a member who isn't eligible leaves the quorum's sums" {
  tab = open_tab("/")
  tab.click(row("Tom Bell"))
  tab.click("Eligible to vote")
  expect tab.texts(css(".verdict span")) == ["13 of 19 eligible members represented, just enough."]
}

test "a name that's taken is refused, and one that's left half typed goes to the right member" {
  tab = open_with(meeting_of("Ann Bo"))
  tab.click(row("Ann"))
  tab.type("Name", "bo")
  tab.press("enter")
  expect tab.is_visible("There’s already a member called Bo.") and tab.value("Name") == "Ann"
  tab.type("Name", "Annie")
  tab.click(row("Bo"))
  expect tab.texts(css(".member .name")) == ["Annie", "Bo"] and tab.value("Name") == "Bo"
}

test "removing a holder says what went with them, and can be undone" {
  tab = open_tab("/")
  before = outline(tab)
  tab.click(row("Maud Okafor"))
  tab.click("Remove member")
  tab.click("Remove")
  expect tab.is_visible("Maud Okafor was removed, along with 3 forms naming them.")
  expect turnout(tab) == "4 in person, 5 by proxy, 10 unused"
  tab.click("Undo")
  expect outline(tab) == before
}

test "removing a holder asks first, and says whose forms would go" {
  tab = open_tab("/")
  tab.click(row("Maud Okafor"))
  tab.click("Remove member")
  expect tab.texts(css(".verdict span")) == ["13 of 20 eligible members represented, just enough."]
  expect tab.has_text(css("dialog"), "The forms of Tom Bell, Hugh Lind and Priya Nair would go too")
  tab.click("Cancel")
  expect saved(tab) is none and tab.is_disabled("Undo last change")
  tab.click("Remove member")
  tab.click("Remove")
  expect tab.texts(css(".verdict span")) == ["9 of 19 eligible members represented, 4 short."]
}

test "a member whom no form names is removed at once" {
  tab = open_tab("/")
  tab.click(row("Sam Ito"))
  tab.click("Remove member")
  expect tab.count(css("dialog")) == 0 and tab.count(row("Sam Ito")) == 0
  expect tab.is_visible("Sam Ito was removed.")
}

test "a removal asks about a withdrawn form, and again about one that another tab enters" {
  var theirs = meeting_of("Ann>Cy Bo Cy")
  theirs.set_withdrawn(id_of(theirs, "Ann"), [motion], true)
  tab = open_with(meeting_of("Ann Bo Cy"))
  tab.click(row("Cy"))
  is_heard = each(true, false)
  save_elsewhere(tab, theirs, is_heard: is_heard)
  tab.click("Remove member")
  expect tab.has_text(css("dialog"), "The form of Ann would go too")

  theirs.entrust(id_of(theirs, "Bo"), id_of(theirs, "Cy"), march(1))
  save_elsewhere(tab, theirs, is_heard: is_heard)
  tab.click("Remove")
  expect tab.has_text(css("dialog"), "The forms of Ann and Bo would go too")
    and saved(tab) == theirs
  tab.click("Remove")
  expect outline(tab) == ["Ann Absent with no form", "Bo Absent with no form"]
}

test "a removal doesn't ask again if another tab removes one of the forms, or the member" {
  var theirs = meeting_of("Ann>Cy Bo>Cy Cy")
  (ann, cy) = (id_of(theirs, "Ann"), id_of(theirs, "Cy"))
  tab = open_with(theirs)
  for control in [row("Cy"), "Remove member"] { tab.click(control) }
  is_gone = each(true, false)
  if is_gone {
    theirs.remove_member(cy, agreed: theirs.members.keys())
  } else {
    theirs.remove_form(ann)
  }

  save_elsewhere(tab, theirs, is_heard: false)
  tab.click("Remove")
  expect outline(tab) == ["Ann Absent with no form", "Bo Absent with no form"]
  expect tab.count(css("dialog")) == 0
  expect tab.is_visible("Cy was removed, along with 1 form naming them.") == not is_gone
}

test "a name or a date that's being typed is kept when the panel moves, or its sheet is dismissed" {
  set_time_limit(2m)
  (narrow, wide) = (800, 1100)
  (before, after) = each((wide, narrow), (narrow, wide), (narrow, narrow))
  tab = open_with(meeting_of("Ann>Bo Bo"))
  tab.resize(before, 900)
  tab.click(row("Ann"))
  (field, typed) = each(("Name", "Annie"), ("Day signed", "2027-04-01"))
  if field == "Name" { tab.type(field, typed) } else { tab.press_in(field, "up") }
  if before == after { tab.press("escape") } else { tab.resize(after, 900) }
  expect tab.count(css("dialog")) == Int(before == wide)
  expect saved_text(tab) is some(saved) and saved.contains(typed)
}
