import test_tabs { css, open_tab }
import ../driver { open_with, outline }
import ../rules/helpers { meeting_of }

with test_tabs

test "a pasted roll is nested by its indents, and is one step to undo" {
  tab = open_with(meeting_of(""))
  expect tab.texts(css(".verdict")) == ["No quorum 0 of 0 eligible members represented, 1 short."]
  tab.click("Add members")
  expect tab.is_disabled("Add to the roll")
  tab.type(css("textarea"), "Ann\n  Bo\n    Cy\nDi")
  tab.type("The nested members signed on", "2027-02-03")
  tab.click("New members who aren’t nested are in the room")
  tab.click("Add to the roll")
  expect outline(tab) == ["Ann holds 2 In person", ". Bo → Ann", ". . Cy → Ann", "Di In person"]
  expect tab.is_visible("Added 4 members.")

  tab.type("Find a member", "cy")
  tab.press("enter")
  expect (tab.value("Holder"), tab.value("Day signed")) == ("Bo", "2027-02-03")
  tab.click("Undo")
  expect tab.has_text(css(".empty"), "There’s nobody on the roll yet.")
}

test "a repeated name adds nobody, and keeps what was typed" {
  tab = open_with(meeting_of("Ann"))
  tab.click("Add members")
  tab.type(css("textarea"), "Bo\nANN")
  tab.click("Add to the roll")
  expect tab.texts(css("dialog .alert")) == ["There’s already a member called Ann."]
  expect tab.value(css("textarea")) == "Bo\nANN"
  tab.click("Cancel")
  expect outline(tab) == ["Ann Absent with no form"]
}

test "someone who is added in the room is there for every question" {
  tab = open_tab("/")
  tab.click("Add members")
  tab.type(css("textarea"), "Zed")
  tab.click("New members who aren’t nested are in the room")
  tab.click("Add to the roll")
  expect tab.texts(css(".agenda-standing"))
    == ["Quorum met · 14 of 21", "Quorum met · 16 of 21", "No quorum · 13 of 21"]
}

test "a member can't get a second vote from a name that only a computer could tell from theirs" {
  tab = open_tab("/")
  tab.click("Add members")
  tab.paste(css("textarea"), each("Tom  Bell", "Tom\u{a0}Bell", "\u{200e}Tom Bell", "•\tTom Bell"))
  tab.click("Add to the roll")
  expect tab.texts(css("dialog .alert")) == ["There’s already a member called Tom Bell."]
}

test "the browser asks before a reload loses a typed list" {
  tab = open_tab("/")
  tab.click("Add members")
  tab.type(css("textarea"), "Ann\nBo")
  tab.reload()
  expect tab.browser_messages() == ["Leave site?"]
}

test "the tick for being in the room says that it leaves a known holder as they were" {
  tab = open_with(meeting_of("Ann"))
  tab.click("Add members")
  tab.type(css("textarea"), "Ann\n  Bo\nCy")
  tab.click("New members who aren’t nested are in the room")
  tab.click("Add to the roll")
  expect outline(tab) == ["Ann Absent with no form", ". Bo Holder absent", "Cy In person"]
}

test "a list with no names in it is refused, and offers no Undo" {
  tab = open_with(meeting_of("Ann"))
  tab.click("Add members")
  tab.type(css("textarea"), "-\n•")
  tab.click("Add to the roll")
  expect tab.texts(css("dialog .alert")) == ["There are no names in that list."]
  expect tab.count(css(".toast")) == 0
}

test "Escape asks before it discards a typed list, which is still there to add" {
  tab = open_tab("/")
  tab.click("Add members")
  tab.type(css("textarea"), "Ann\nBo")
  tab.press("escape")
  expect tab.is_visible("Discard what you’ve typed?")
  tab.click("Go back")
  expect tab.value(css("textarea")) == "Ann\nBo"
  tab.click("Add to the roll")
  expect tab.is_visible("Added 2 members.")

  tab.click("Add members")
  tab.press("escape")
  expect tab.count(css("dialog")) == 0
}
