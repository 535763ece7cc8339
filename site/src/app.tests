// The figures in these tests were worked out by hand from the sample in rules/sample.stet.
import test_tabs { css, open_tab }
import ./driver { open_with, row, save_elsewhere, show_result, turnout }
import ./rules/helpers { meeting_of }

with test_tabs

const result_tabs: List<Text> = ["Map", "Voting cards", "Unused votes", "All questions", "Outline"]

test "each question has its own turnout" {
  tab = open_tab("/")
  expect tab.texts(css(".agenda-standing"))
    == ["Quorum met · 13 of 20", "Quorum met · 15 of 20", "No quorum · 12 of 20"]
  expect tab.texts(css(".verdict"))
    == ["Quorum met 13 of 20 eligible members represented, just enough."]
  expect tab.texts(css(".legend li")) == ["5 in person", "8 by proxy", "7 unused"]
  expect tab.texts(css(".tally li")) == ["3 For", "1 Against", "1 Abstain", "8 Free"]
  expect ["in_person", "by_proxy", "unused"].map(tone => tab.count(css(".seat.tone-{tone}")))
    == [5, 8, 7]
  expect tab.count(css(".seat.tone-unused:nth-child(n+14)")) == 7
  expect tab.attribute(css(".quorum-line"), "style") == "left: 65%;"

  tab.click(css(".agenda-title", text: "Elect a treasurer"))
  expect tab.texts(css(".verdict span")) == ["15 of 20 eligible members represented, 2 to spare."]
  expect tab.texts(css(".tally li")) == ["2 Alice Thorne", "2 Dev Raman", "0 Abstain", "11 Free"]

  tab.click(css(".agenda-title", text: "Allow hens on the plots"))
  expect tab.texts(css(".verdict")) == ["No quorum 12 of 20 eligible members represented, 1 short."]
}

test "the limits change the count, and outlast a reload" {
  tab = open_tab("/")
  tab.click("Votes held: one more")
  expect tab.texts(css(".legend li")) == ["5 in person", "9 by proxy", "6 unused"]
  tab.click("Chain length: one fewer")
  expect tab.texts(css(".legend li")) == ["5 in person", "7 by proxy", "8 unused"]
  tab.type("Votes held", "0")
  tab.press("enter")
  tab.reload()
  expect tab.texts(css(".legend li")) == ["5 in person", "0 by proxy", "15 unused"]
  expect tab.is_disabled("Votes held: one fewer") and tab.value("Chain length") == "1"
}

test "the quorum can be a share or a headcount, but not nonsense" {
  tab = open_tab("/")
  tab.type("Quorum unit", "members")
  expect tab.value("Quorum") == "13"
  tab.type("Quorum", "14")
  tab.press("enter")
  expect tab.texts(css(".verdict strong")) == ["No quorum"]
  tab.type("Quorum unit", "%")
  expect tab.value("Quorum") == "70"
  for nonsense in ["101", "0", "many", ""] {
    tab.type("Quorum", nonsense)
    tab.press("enter")
    expect tab.texts(css(".quorum-line")) == ["14 needed"]
  }
}

test "switching the quorum's unit rounds so that the same number are needed" {
  tab = open_with(meeting_of("Ann Bo Cy"))
  for unit in ["members", "%"] {
    tab.type("Quorum unit", unit)
    expect tab.texts(css(".quorum-line")) == ["2 needed"]
  }

  expect tab.value("Quorum") == "66"
}

test "changes can be undone and redone, by button or by key" {
  tab = open_tab("/")
  expect tab.is_disabled("Undo last change")
  tab.click("Votes held: one more")
  tab.click("Votes held: one more")
  tab.click("Undo last change")
  expect tab.value("Votes held") == "4"
  tab.press("control+z")
  expect tab.value("Votes held") == "3" and tab.is_disabled("Undo last change")
  tab.press("control+shift+z")
  tab.click("Redo")
  expect tab.value("Votes held") == "5" and tab.is_disabled("Redo")
}

test "Undo goes back 200 changes, and no further" {
  set_time_limit(5m)
  tab = open_with(meeting_of(""))
  for _ in 0..201 { tab.click("Votes held: one more") }
  for _ in 0..200 { tab.click("Undo last change") }
  expect tab.value("Votes held") == "4" and tab.is_disabled("Undo last change")
}

test "two tabs share the meeting, and Undo in one can't erase the other's work" {
  (first, second) = (open_tab("/"), open_tab("/"))
  first.click("Votes held: one more")
  second.click("Chain length: one more")
  for tab in [first, second] {
    expect (tab.value("Votes held"), tab.value("Chain length")) == ("4", "3")
  }

  expect first.is_disabled("Undo last change") and second.is_enabled("Undo last change")
}

test "a tab that slept through another's work doesn't save over it" {
  tab = open_with(meeting_of("Ann"))
  for _ in 0..2 { tab.click("Votes held: one more") }
  tab.click("Undo last change")
  save_elsewhere(tab, meeting_of("Ann Bo*"), is_heard: false)
  (control, expected) = each(
    ("Ann is in the room", "2 in person, 0 by proxy, 0 unused"),
    ("Undo last change", "1 in person, 0 by proxy, 1 unused"),
    ("Redo", "1 in person, 0 by proxy, 1 unused"),
  )

  tab.click(control)
  expect turnout(tab) == expected
  tab.press("control+z")
  tab.reload()
  expect turnout(tab) == "1 in person, 0 by proxy, 1 unused"
}

test "changes still add up while they can't be saved" {
  tab = open_with(meeting_of("Ann Bo"))
  tab.set_storage_full(true)
  for name in ["Ann", "Bo"] { tab.click("{name} is in the room") }
  expect turnout(tab) == "2 in person, 0 by proxy, 0 unused"
  tab.click("Undo last change")
  expect turnout(tab) == "1 in person, 0 by proxy, 1 unused"
}

test "the society can be renamed, but not to nothing" {
  tab = open_tab("/")
  for typed in [" Chess Club ", " "] {
    tab.type("Society’s name", typed)
    tab.press("enter")
    expect tab.value("Society’s name") == "Chess Club"
  }
}

test "on a phone every tab fits, and a member opens in a sheet" {
  tab = open_tab("/")
  tab.resize(360, 740)
  for name in result_tabs {
    show_result(tab, name)
    expect not tab.overflows_horizontally(css("html"))
  }

  tab.click(row("Priya Nair"))
  expect tab.has_text(css("dialog .ending"), "Over the holding limit.") and tab.is_focused("Close")
  tab.click("In the room for question 1")
  tab.click("Close")
  expect tab.count(css("dialog")) == 0 and tab.is_checked("Priya Nair is in the room")
}

test "no run of clicks and typing breaks the page" {
  set_time_limit(5m)
  for name in result_tabs {
    tab = open_tab("/", browser: name)
    tab.click(row("Otto Marsh"))
    show_result(tab, name)
    tab.run_random_steps(40)
  }
}

test "every tab survives the loss of what it shows" {
  set_time_limit(3m)
  for name in result_tabs {
    tab = open_tab("/", browser: name)
    tab.click(row("Maud Okafor"))
    show_result(tab, name)
    tab.click("Remove member")
    tab.click("Remove")
    tab.click("Edit question")
    tab.click("Remove question")
    tab.click("New")
    tab.click("Blank meeting")
    tab.click("Replace")
    for _ in 0..3 { tab.click("Undo last change") }
    expect turnout(tab) == "5 in person, 8 by proxy, 7 unused"
  }
}

// Each hundred has a holder who is present, 33 who name that holder, and two more behind each of
// those.
test "a society of six hundred is counted" {
  set_time_limit(3m)
  names = List.filled_by(600, n => {
    indent = if n % 100 == 0 { "" } else if n % 100 % 3 == 1 { " " } else { "  " }
    "{indent}Member {n}"
  })

  tab = open_with(meeting_of(""))
  tab.click("Add members")
  tab.paste(css("textarea"), names.join("\n"))
  tab.click("New members who aren’t nested are in the room")
  tab.click("Add to the roll")
  expect turnout(tab) == "6 in person, 18 by proxy, 576 unused"
  tab.type("Votes held", "90")
  tab.press("enter")
  expect turnout(tab) == "6 in person, 540 by proxy, 54 unused"
  show_result(tab, "Voting cards")
  expect tab.texts(css(".total b")) == List.filled(6, Text("91"))
}
