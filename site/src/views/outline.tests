import random
import test_tabs { BrowserTab, css, open_tab, wait }
import ../driver { open_with, outline, row, save_elsewhere, saved, show_question, turnout }
import ../rules/helpers { against, id_of, march, meeting_of, motion }
import ../rules/meeting { MemberId, Question }
import ../rules/sample { sample_meeting }

with test_tabs

test "the outline nests each member under their holder, and says where each vote goes" {
  expect outline(open_tab("/")) == [
    "Maud Okafor holds 3 In person",
    ". Tom Bell For → Maud Okafor",
    ". . Ines Duarte Against → Maud Okafor",
    ". Hugh Lind → Maud Okafor",
    ". Priya Nair Over the holding limit",
    "Dev Raman holds 2 In person",
    ". Clara Voss For → Dev Raman",
    ". . Otto Marsh For → Dev Raman",
    ". . . Wren Abara Chain too long",
    "Sofia Petrov In person",
    ". Yusuf Demir Form withdrawn",
    ". Jonah Pike holds 1 In person",
    ". . Lena Hart Abstain → Jonah Pike",
    "Alice Thorne names Ben Thorne holds 1 In person",
    ". Ben Thorne → Alice Thorne",
    "Noor Haddad names Felix Grant Goes in a circle",
    ". Felix Grant Goes in a circle",
    "Walter Finch Absent with no form",
    ". Edith Crane Holder absent",
    "Rosa Quill holds 1 Not eligible",
    ". Sam Ito → Rosa Quill",
  ]
}

test "a circle is cut open at one of its own members" {
  expect outline(open_with(meeting_of("Ann>Bo Bo>Cy Cy*>Bo")))
    == ["Bo names Cy → Cy", ". Ann → Cy", ". Cy holds 2 In person"]
}

test "a tick is for this question, until it's switched to every question" {
  tab = open_tab("/")
  tab.click("Noor Haddad is in the room")
  expect turnout(tab) == "6 in person, 9 by proxy, 5 unused"
  show_question(tab, 3)
  expect not tab.is_checked("Noor Haddad is in the room")

  tab.type("Tick who is in the room for", "every question")
  tab.click("Noor Haddad is in the room")
  expect tab.texts(css(".agenda-standing"))
    == ["Quorum met · 15 of 20", "Quorum met · 17 of 20", "Quorum met · 14 of 20"]
}

test "dragging a member onto another passes on the vote, with its instruction" {
  var meeting = meeting_of("Ann>Bo Bo* Cy* Di")
  meeting.instruct(id_of(meeting, "Ann"), motion, against)
  tab = open_with(meeting)
  tab.drag(row("Ann"), row("Cy"))
  tab.click(each("It’s a correction", "It’s a new form"))
  expect outline(tab)
    == ["Bo In person", "Cy holds 1 In person", ". Ann Against → Cy", "Di Absent with no form"]
  tab.drag(row("Di"), row("Ann"))
  expect outline(tab)
    == ["Bo In person", "Cy holds 2 In person", ". Ann Against → Cy", ". . Di Against → Cy"]
}

test "a drag that's canceled changes nothing" {
  tab = open_with(meeting_of("Ann Bo*"))
  tab.point_at(row("Ann"), 5.0, 5.0)
  tab.pointer_down()
  tab.point_at(row("Bo"), 5.0, 5.0)
  tab.press("escape")
  tab.pointer_up()
  expect outline(tab) == ["Ann Absent with no form", "Bo In person"]
}

test "moving a member to the top removes the form, and Undo is offered until the next change" {
  tab = open_with(meeting_of("Ann>Bo Bo*"))
  for takes_offer in [true, false] {
    tab.click(row("Ann"))
    tab.press("alt+shift+left")
    expect outline(tab) == ["Ann Absent with no form", "Bo In person"]
    expect tab.is_visible("Ann’s form was removed.")
    tab.click(if takes_offer { "Undo" } else { "Votes held: one more" })
    wait(1s)
    expect not tab.is_visible("Ann’s form was removed.")
    expect (outline(tab) == ["Bo holds 1 In person", ". Ann → Bo"]) == takes_offer
  }
}

test "shuffling the top of a circle leaves its form alone" {
  tab = open_with(meeting_of("Ann>Bo Bo>Ann Cy"))
  tab.click(row("Ann"))
  tab.press("alt+shift+down")
  expect tab.has_text(css(".toast"), "Forms stay in the order of signing.")
  expect tab.is_disabled("Undo last change")
}

// By the keys, the way from one holder at the top to another is through the top.
test "a member who is moved to the top keeps their instructions, unless that's agreed to" {
  tab = open_tab("/")
  tab.click(row("Clara Voss"))
  tab.press("alt+shift+left")
  expect tab.value("Holder") == "Dev Raman"
  expect tab.is_visible("Remove Clara Voss’s form?")
  agrees = each(true, false)
  tab.click(if agrees { "Remove" } else { "Cancel" })
  expect tab.value("Holder") == if agrees { "" } else { "Dev Raman" }
  expect tab.is_enabled("Undo last change") == agrees
}

test "a move to the top asks again if another tab adds an instruction meanwhile" {
  set_time_limit(2m)
  (tab, second) = (open_tab("/"), open_tab("/"))
  for either in [tab, second] { either.click(row("Clara Voss")) }
  tab.press("alt+shift+left")
  expect tab.has_text(css("dialog"), "Its 2 written instructions would go too.")
  second.type("Instruction for question 2", "Abstain")
  tab.click("Remove")
  expect tab.has_text(css("dialog"), "Its 3 written instructions would go too.")
  for either in [tab, second] { expect either.value("Holder") == "Dev Raman" }

  tab.click("Remove")
  for either in [tab, second] {
    expect either.value("Holder") == ""
    expect either.texts(css(".agenda-standing"))[0] == "No quorum · 11 of 20"
  }
}

test "no move loses an instruction unasked, even one that this tab hasn't heard of" {
  set_time_limit(3m)
  var meeting = meeting_of("Ann Bo>Ann Cy>Ann Di>Cy")
  tab = open_with(meeting)
  tab.click(row(each("Cy", "Di")))
  ids = meeting.members.keys()
  for id in ids { meeting.instruct(id, motion, against) }
  save_elsewhere(tab, meeting, is_heard: false)
  tab.press("alt+shift+{each("left", "right", "up", "down")}")
  for id in ids {
    expect saved(tab)?.instruction(id, motion) == meeting.instruction(id, motion)
  }
}

fn every_row_holds_its_words(tab: BrowserTab) -> Bool {
  rows = tab.bounding_boxes(css("[role=treeitem]"))
  for at, words in tab.bounding_boxes(css(".member")) {
    if words.height > rows[at].height { return false }
  }

  true
}

// The window has to be tall, since only the rows near it are drawn.
fn shows_whole_names(tab: BrowserTab, count: Int) -> Bool {
  (frame, names) = (tab.bounding_box(css(".outline")), tab.bounding_boxes(css(".member .name")))
  names.size == count
    and names.all(name => name.x + name.width <= frame.x + frame.width)
    and every_row_holds_its_words(tab)
    and ["html", ".outline", ".member", ".member .name"].all(
      part => not tab.overflows_horizontally(css(part))
    )
}

test "on a phone, long choices leave every name whole" {
  set_time_limit(2m)
  var meeting = sample_meeting()
  for question, choices in [
    ["Approve the accounts", "Against", "Abstain"],
    ["Alice Thorne", "Devendra Ramanathan-Whitfield", "Abstain"],
  ] {
    id = meeting.questions.key_at(question)
    reworded = Question(meeting.questions[id].title, choices: choices.map(label => Text(label)))
    meeting.revise_question(id, reworded, means_the_same: true)
  }

  tab = open_with(meeting)
  tab.resize(360, 2400)
  for number in [1, 2] {
    show_question(tab, number)
    expect shows_whole_names(tab, 21)
  }

  // The rows above these two have wrapped, and are taller than the rest.
  tab.drag(row("Walter Finch"), row("Lena Hart"))
  expect saved(tab)?.form(id_of(meeting, "Walter Finch"))?.holder == id_of(meeting, "Lena Hart")
}

const name_parts: List<Text> = [
  "Jo", "Okafor", "Ramanathan-Whitfield", "Wolfeschlegelsteinhausenbergerdorff",
]

fn some_words(edit rng: random.Rng) -> Text {
  var words = List<Text>()
  for _ in 0..=rng.below(3) { words.push(name_parts[rng.below(name_parts.size)]) }
  words.join(" ")
}

// One chain of 24 ends in a circle, so the rows have every kind of note, at every depth.
test "from 360 px up, no wording or depth cuts a name, or squeezes it into a sliver" {
  set_time_limit(3m)
  var meeting = meeting_of(""), rng = random.new(each(1, 2)), ids = List<MemberId>()
  meeting.revise_question(motion, Question("Motion", choices: [
    "For",
    "Not {some_words(edit rng)} at all",
  ]))
  for at in 0..24 { ids.push(meeting.add_member("{some_words(edit rng)} {at}")) }
  for at, id in ids {
    meeting.entrust(id, ids[if at == 0 { 1 } else { at - 1 }], march(1))
    meeting.instruct(id, motion, against)
    meeting.set_present(id, [motion], at % 4 == 0)
  }

  tab = open_with(meeting)
  for width in [360, 480, 680, 960, 1200, 1600] {
    tab.resize(width, 6000)
    expect shows_whole_names(tab, ids.size)

    // A name that takes more than one line has had the room for some 20 letters.
    expect tab.bounding_boxes(css(".member .name"))
      .all(name => name.height < 30.0 or name.width >= 130.0)
  }
}

test "on a phone, rows that wrap can still be found and ticked far down a long roll" {
  set_time_limit(3m)
  var meeting = meeting_of("")
  for at in 0..300 {
    _ = meeting.add_member("{name_parts[at % 4]} {name_parts[2]} no. {at}.")
  }

  tab = open_with(meeting)
  tab.resize(360, 740)
  for at in [299, 150, 3] {
    name = meeting.name(meeting.members.key_at(at))
    tab.type("Find a member", "no. {at}.")
    expect not tab.overflows_horizontally(css(".candidate"))
    tab.press("enter")
    tab.click("Close")
    tab.click("{name} is in the room")
    expect saved(tab)?.is_present(id_of(meeting, name), motion) == true
  }
}
