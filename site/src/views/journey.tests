import test_tabs { becomes_true, css, open_tab }
import ../driver { open_with, outline, row, show_question, show_result, turnout }
import ../rules/helpers { id_of, meeting_of, motion, polled_sample }
import ../rules/meeting { Question }

with test_tabs

test "a vote's journey shows each form that it travels on" {
  tab = open_tab("/")
  tab.click("Why is Wren Abara’s vote unused?")
  expect tab.texts(css(".journey li")) == [
    "Wren Abara absent Form no. 7, signed Dec 10, 2026 Against",
    "Otto Marsh absent Form no. 6, signed Dec 9, 2026",
    "Clara Voss absent Form no. 5, signed Dec 4, 2026 For Past the chain limit",
    "Dev Raman in the room",
  ]

  expect tab.texts(css(".followed .name"))
    == ["Dev Raman", "Clara Voss", "Otto Marsh", "Wren Abara"]

  tab.click(css(".journey button", text: "Otto Marsh"))
  expect tab.texts(css(".ending")) == [
    "By proxy. It reaches Dev Raman by way of Clara Voss. It must be cast as “For”, as Clara Voss wrote.",
  ]

  show_question(tab, 3)
  expect tab.texts(css(".ending"))
    == ["Holder absent. It stops with Dev Raman, who is absent and has signed no form."]
}

test "a remedy does what it says" {
  tab = open_tab("/")
  tab.click(row("Wren Abara"))
  expect tab.texts(css(".remedy")) == [
    "the chain length were 3",
    "Wren Abara came in person",
    "Otto Marsh came in person",
    "Clara Voss came in person",
  ]

  tab.click("the chain length were 3")
  expect turnout(tab) == "5 in person, 9 by proxy, 6 unused" and tab.count(css(".remedy")) == 0
  expect tab.has_text(css(".ending"), "It must be cast as “Against”, as Wren Abara wrote.")
}

test "a remedy warns of whoever it would push out" {
  tab = open_tab("/")
  show_question(tab, 2)
  tab.click(row("Hugh Lind"))
  expect tab.texts(css(".remedy"))[0]
    == "Hugh Lind’s form were restored That would push out Priya Nair."
}

test "a longer chain warns of whoever it would push out on another question" {
  var meeting = meeting_of("Ann>Bo Bo>Cy Di>Cy Cy*")
  (meeting.limits.handoffs, meeting.limits.votes_held) = (1, 2)
  _ = meeting.add_question(Question("Second"))
  meeting.set_withdrawn(id_of(meeting, "Di"), [motion], true)
  tab = open_with(meeting)
  tab.click(row("Ann"))
  expect tab.texts(css(".remedy"))[0]
    == "the chain length were 2 That would push out Di on question 2."
}

test "the outline and a vote's journey show who came late, on that question alone" {
  tab = open_with(polled_sample(latecomers: ["Tom Bell", "Walter Finch"]))
  expect outline(tab)[..3] == [
    "Maud Okafor holds 2 In person",
    ". Tom Bell Came late",
    ". . Ines Duarte Against → Maud Okafor",
  ]
  expect outline(tab).has("Walter Finch Came late")
    and not tab.is_checked("Tom Bell is in the room")
  tab.click(row("Tom Bell"))
  expect tab.texts(css(".ending")) == [
    "Came late. Tom Bell votes in person, on a late card. That overrides the form naming Maud Okafor.",
  ]
  tab.click(row("Ines Duarte"))
  expect tab.texts(css(".journey li > small")) == ["absent", "came late", "in the room"]
  expect tab.has_text(css(".ending"), "Tom Bell came after the opening, and can’t cast it.")

  show_question(tab, 2)
  expect outline(tab)[1] == ". Tom Bell Dev Raman → Maud Okafor"
  show_result(tab, "All questions")
  tab.type("Search the members", "Walter")
  expect becomes_true(2s, () => {
    tab.texts(css("tbody :is(th, td)")).join(", ")
      == "Walter Finch, Came late, In person, In person, 0"
  })
}
