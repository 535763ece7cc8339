import test_tabs { BrowserTab, css, open_tab, wait }
import ../driver { open_with, show_question, show_result }
import ../rules/helpers { id_of, in_favor, meeting_of, motion }
import ../rules/meeting { Question }

with test_tabs

fn card(tab: BrowserTab, number: Int, part: Str) -> List<Text> {
  tab.texts(css(".voting-card:nth-child({number}) {part}"))
}

test "each card lists its votes, their instructions and who was turned away" {
  tab = open_tab("/")
  show_result(tab, "Voting cards")
  expect tab.texts(css(".results .badge")) == ["6", "7"]
  expect tab.texts(css(".voting-card h3"))
    == ["Maud Okafor", "Dev Raman", "Sofia Petrov", "Jonah Pike", "Alice Thorne", "Rosa Quill"]
  expect tab.texts(css(".total b")) == ["4", "3", "1", "2", "2", "1"]
  expect card(tab, 1, "li")
    == ["Own vote Free", "Tom Bell For", "Ines Duarte via Tom Bell Against", "Hugh Lind Free"]
  expect card(tab, 1, "footer > span") == ["1 For", "1 Against", "2 Free"]
  expect tab.texts(css(".notice")) == ["Over the limit, and not to be cast: Priya Nair"]

  // Jonah wrote “For” but came himself, and Rosa has no vote of her own.
  expect card(tab, 4, "li") == ["Own vote Free", "Lena Hart Abstain"]
  expect card(tab, 6, "li") == ["Sam Ito Free"]
}

test "an instruction for a choice called Free or None isn't mistaken for no instruction" {
  var meeting = meeting_of("Ann>Cy Bo>Cy Cy*")
  meeting.revise_question(motion, Question("The entry fee", choices: ["Free", "None"]))
  meeting.instruct(id_of(meeting, "Ann"), motion, in_favor)
  tab = open_with(meeting)
  show_result(tab, "Voting cards")
  expect card(tab, 1, "li") == ["Own vote No instruction", "Ann Free", "Bo No instruction"]
  expect tab.texts(css(".tally li")) == ["1 Free", "0 None", "2 No instruction"]
  tab.click("Ann")
  expect tab.texts(css(".marks option")) == ["No instruction", "Free", "None"]
}

test "a long choice is shown in full, on paper and on a phone, but for the outline's rows" {
  set_time_limit(2m)
  var meeting = meeting_of("Ann>Cy Bo Cy*")
  choices: List<Text> = ["Approve the amendment as proposed", "Approve the amendment with changes"]
  meeting.revise_question(motion, Question("Motion", choices: choices))
  meeting.instruct(id_of(meeting, "Ann"), motion, in_favor)
  tab = open_with(meeting)
  tab.resize(360, 740)
  show_result(tab, each("Voting cards", "Unused votes", "All questions"))
  for is_printing in [false, true] {
    tab.set_printing(is_printing)
    expect not tab.overflows_horizontally(css(".choice"))
    expect not tab.overflows_horizontally(css("html"))
  }
}

test "the cards are dealt afresh for each question" {
  tab = open_tab("/")
  show_result(tab, "Voting cards")
  show_question(tab, 2)
  expect card(tab, 1, "li") == [
    "Own vote Free",
    "Tom Bell Dev Raman",
    "Ines Duarte via Tom Bell Dev Raman",
    "Priya Nair Alice Thorne",
  ]
  expect tab.count(css(".notice")) == 0
  show_question(tab, 3)
  expect tab.texts(css(".total b")) == ["4", "3", "2", "2", "1"]
  expect card(tab, 2, "header small") == ["Larkhill Allotment Society · Question 3"]
  expect card(tab, 2, "header div p") == ["Allow hens on the plots"]
  expect card(tab, 2, ".notice") == ["This question has no quorum."]
}

test "every unused vote is named and explained" {
  tab = open_tab("/")
  show_result(tab, "Unused votes")
  expect tab.texts(css(".unused h3")).map(text => text.lower_ascii()) == [
    "over the holding limit · 1",
    "chain too long · 1",
    "goes in a circle · 2",
    "holder absent · 1",
    "form withdrawn · 1",
    "absent with no form · 1",
  ]
  expect tab.texts(css(".unused dt button")) == [
    "Priya Nair", "Wren Abara", "Noor Haddad", "Felix Grant", "Edith Crane", "Yusuf Demir",
    "Walter Finch",
  ]
  expect tab.texts(css(".unused dt small"))
    == [14, 10, 11, 12, 15, 1].map(day => "Signed Dec {day}, 2026")
  expect tab.texts(css(".unused dd"))[0]
    == "It reaches Maud Okafor, who may hold 3 votes for others. Tom Bell, Ines Duarte and Hugh Lind signed earlier."
  expect tab.is_visible("Not eligible, and so without a vote: Rosa Quill.")
  tab.click("Priya Nair")
  expect tab.value("Name") == "Priya Nair"
}

test "with nothing to list, each tab says so" {
  tab = open_with(meeting_of(""))
  show_result(tab, "Voting cards")
  expect tab.has_text(css(".empty"), "Nobody in the room has a vote to cast.")
  show_result(tab, "Unused votes")
  expect tab.has_text(css(".empty"), "No vote is left unused")
}

test "only the cards are printed" {
  tab = open_tab("/")
  show_result(tab, "Voting cards")
  expect tab.is_visible(css(".summary")) and tab.is_visible(css(".setup"))
  tab.set_printing(true)
  expect tab.is_visible(css(".voting-cards"))
  expect not tab.is_visible(css(".summary")) and not tab.is_visible(css(".setup"))
}

test "the table sets a member's questions side by side" {
  tab = open_tab("/")
  show_result(tab, "All questions")
  expect tab.count(css(".register .member-link")) == 21
  tab.type("Search the members", "priya")
  wait(1s)
  expect tab.texts(css(".register .outcome"))
    == ["Over the holding limit", "→ Maud Okafor", "Over the holding limit"]
  expect tab.texts(css(".register .choice")) == ["Alice Thorne"]
  expect tab.texts(css(".register tbody td:last-child")) == ["2"]

  // Rosa has no vote, so she leaves none unused.
  tab.type("Search the members", "rosa")
  wait(1s)
  expect tab.texts(css(".register tbody td:last-child")) == ["0"]
}
