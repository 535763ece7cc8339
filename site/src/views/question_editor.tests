import test_tabs { css, open_tab }
import ../driver { open_with, row, show_question, turnout }
import ../rules/helpers { meeting_of }

with test_tabs

test "a new question has its own choices, and the last one's attendance" {
  tab = open_tab("/")
  tab.click("Add a question")
  tab.click("Save")
  expect tab.texts(css("dialog .alert")) == ["Say what the question is."]
  tab.type("Question", "Paint the shed")
  tab.type("Choice 1", "Green")
  tab.click("Remove choice 2")
  tab.click("Add a choice")
  expect tab.is_focused("Choice 3")
  tab.click("Save")
  expect tab.texts(css("dialog .alert")) == ["Fill in each choice, or remove it."]
  tab.type("Choice 3", "Blue")
  tab.click("Save")
  expect tab.texts(css(".summary h2")) == ["Paint the shed"]
  expect turnout(tab) == "4 in person, 8 by proxy, 8 unused"
  expect tab.texts(css(".tally li")) == ["0 Green", "0 Abstain", "0 Blue", "12 Free"]
}

test "rewording a choice keeps its instructions, and Cancel keeps everything" {
  tab = open_tab("/")
  show_question(tab, 2)
  for button in ["Cancel", "Save"] {
    tab.click("Edit question")
    expect tab.value("Choice 2") == "Dev Raman" and tab.is_disabled("Remove choice 2")
    tab.type("Choice 2", "Devika Raman")
    tab.click("Remove choice 3")
    tab.click(button)
  }

  expect tab.is_visible(
    "Members have written instructions on this question. “Dev Raman” would become “Devika Raman”."
  )
  tab.click("Go back")
  expect tab.value("Choice 2") == "Devika Raman" and tab.is_disabled("Undo last change")
  tab.click("Save")
  tab.click("It means the same")
  expect tab.count(css("dialog")) == 0
  expect tab.texts(css(".tally li")) == ["2 Alice Thorne", "2 Devika Raman", "11 Free"]
}

test "a question can be removed, unless it's the only one" {
  tab = open_tab("/")
  tab.click("Edit question")
  tab.click("Remove question")
  expect tab.texts(css(".agenda-standing")) == ["Quorum met · 15 of 20", "No quorum · 12 of 20"]
  expect tab.texts(css(".summary h2")) == ["Elect a treasurer"]

  single = open_with(meeting_of("Ann"))
  single.click("Edit question")
  expect single.is_visible("Save") and not single.is_visible("Remove question")
}

test "a draft isn't saved over another question when a second tab removes its own" {
  (first, second) = (open_tab("/"), open_tab("/"))
  for tab in [first, second] { tab.click("Edit question") }
  second.click("Remove question")
  expect first.count(css("dialog")) == 0
    and first.texts(css(".summary h2")) == ["Elect a treasurer"]
}

test "a draft's new choice doesn't take over the instructions for one that a second tab added" {
  (first, second) = (open_tab("/"), open_tab("/"))
  for (tab, label) in [(first, "Refer back"), (second, "Defer")] {
    tab.click("Edit question")
    tab.click("Add a choice")
    tab.type("Choice 4", label)
  }

  second.click("Save")
  second.click(row("Hugh Lind"))
  second.type("Instruction for question 1", "Defer")
  expect first.value("Choice 4") == "Defer"
  first.click("Save")
  expect first.texts(css(".tally li")) == ["3 For", "1 Against", "1 Abstain", "1 Defer", "7 Free"]
}

test "a draft outlasts a second tab's change to anything else" {
  (first, second) = (open_tab("/"), open_tab("/"))
  first.click("Edit question")
  first.type("Choice 3", "No opinion")
  second.click("Walter Finch is in the room")
  expect first.value("Choice 3") == "No opinion"
}

test "choices that are on a form can't be swapped by retyping them" {
  tab = open_tab("/")
  tab.click("Edit question")
  tab.type("Choice 1", "Against")
  tab.type("Choice 2", "For")
  tab.click("Save")
  expect tab.texts(css("dialog .alert"))
    == ["“For” is written on a form, so it can’t go, or swap with another choice."]
  expect tab.texts(css(".tally li")) == ["3 For", "1 Against", "1 Abstain", "8 Free"]
}

test "a refusal quotes a name or a choice just as it was typed" {
  wording = each("Dev Raman", `Bob "Tiny" O\Neil`)
  tab = open_with(meeting_of("Ann Bo"))
  for name in ["Ann", "Bo"] {
    tab.click(row(name))
    tab.type("Name", wording)
    tab.press("enter")
  }

  expect tab.has_text(css(".toast"), "There’s already a member called {wording}.")
  tab.click("Edit question")
  for field in ["Choice 1", "Choice 2"] { tab.type(field, wording) }
  tab.click("Save")
  expect tab.texts(css("dialog .alert")) == ["“{wording}” is there twice."]
}

test "instructions aren't reversed unasked by two saves, or by retyping the question" {
  tab = open_tab("/")
  retyped: List<(Text, Text)> = each(
    [("Choice 1", "x"), ("Choice 2", "For"), ("Choice 1", "Against")],
    [("Question", "Don’t raise the plot rent")],
  )

  for (field, wording) in retyped {
    tab.click("Edit question")
    tab.type(field, wording)
    tab.click("Save")
    tab.reload()
  }

  expect tab.texts(css(".tally li")) == ["3 For", "1 Against", "1 Abstain", "8 Free"]
  expect tab.texts(css(".summary h2")) == ["Raise the plot rent by £5"]
}
