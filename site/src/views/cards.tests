// The voting cards, on screen and on paper, before and after latecomers are admitted.
import random
import test_tabs { BrowserTab, css, open_tab }
import ../driver { admit, open_with, polling, show_question, show_result }
import ../rules/helpers { id_of, in_favor, meeting_of, motion, polled_sample }
import ../rules/meeting { Question }

with test_tabs

fn card(tab: BrowserTab, number: Int, part: Str) -> List<Text> {
  tab.texts(css(".voting-card:nth-child({number}) {part}"))
}

test "each card lists its votes, their instructions and who was turned away" {
  tab = open_tab("/")
  show_result(tab, "Voting cards")
  expect tab.texts(css(".results .badge")) == ["6", "7"]
  expect tab.texts(css(".voting-card h3"))
    == ["Maud Okafor", "Dev Raman", "Sofia Petrov", "Jonah Pike", "Alice Thorne", "Rosa Quill"]
  expect tab.texts(css(".total b")) == ["4", "3", "1", "2", "2", "1"]
  expect card(tab, 1, "li")
    == ["Own vote Free", "Tom Bell For", "Ines Duarte via Tom Bell Against", "Hugh Lind Free"]
  expect card(tab, 1, "footer > span") == ["1 For", "1 Against", "2 Free"]
  expect tab.texts(css(".notice")) == ["Over the limit, and not to be cast: Priya Nair"]

  // Jonah wrote “For” but came himself, and Rosa has no vote of her own.
  expect card(tab, 4, "li") == ["Own vote Free", "Lena Hart Abstain"]
  expect card(tab, 6, "li") == ["Sam Ito Free"]
}

test "an instruction for a choice called Free or None isn't mistaken for no instruction" {
  var meeting = meeting_of("Ann>Cy Bo>Cy Cy*")
  meeting.revise_question(motion, Question("The entry fee", choices: ["Free", "None"]))
  meeting.instruct(id_of(meeting, "Ann"), motion, in_favor)
  tab = open_with(meeting)
  show_result(tab, "Voting cards")
  expect card(tab, 1, "li") == ["Own vote No instruction", "Ann Free", "Bo No instruction"]
  expect tab.texts(css(".tally li")) == ["1 Free", "0 None", "2 No instruction"]
  tab.click("Ann")
  expect tab.texts(css(".marks option")) == ["No instruction", "Free", "None"]
}

test "the cards are dealt afresh for each question" {
  tab = open_tab("/")
  show_result(tab, "Voting cards")
  show_question(tab, 2)
  expect card(tab, 1, "li") == [
    "Own vote Free",
    "Tom Bell Dev Raman",
    "Ines Duarte via Tom Bell Dev Raman",
    "Priya Nair Alice Thorne",
  ]
  expect tab.count(css(".notice")) == 0
  show_question(tab, 3)
  expect tab.texts(css(".total b")) == ["4", "3", "2", "2", "1"]
  expect card(tab, 2, "header small") == ["Larkhill Allotment Society · Question 3"]
  expect card(tab, 2, "header div p") == ["Allow hens on the plots"]
  expect card(tab, 2, ".notice") == ["This question has no quorum."]
}

test "only the cards are printed" {
  tab = open_tab("/")
  show_result(tab, "Voting cards")
  expect tab.is_visible(css(".summary")) and tab.is_visible(css(".setup"))
  tab.set_printing(true)
  expect tab.is_visible(css(".voting-cards"))
  expect not tab.is_visible(css(".summary")) and not tab.is_visible(css(".setup"))
}

test "the late card has one vote, is marked, and prints without the other six" {
  tab = polling()
  admit(tab, "Walter Finch")
  show_result(tab, "Voting cards")
  expect tab.count(css(".voting-card")) == 7
  expect tab.texts(css(".voting-card:has(.late) :is(h3, .late, .total, li)"))
    == ["Walter Finch", "Late", "1 vote", "Own vote Free"]

  tab.click("Print Walter Finch’s card")
  others = [".masthead", ".summary", ".poll", ".toolbar", ".toast", ".voting-card footer button"]
  expect others.all(part => tab.is_visible(css(part)))
  tab.set_printing(true)
  expect tab.texts(css(".voting-card h3")) == ["Walter Finch"]
    and tab.is_visible(css(".voting-card .late"))
  expect not others.any(part => tab.is_visible(css(part)))
  tab.set_printing(false)
  tab.click("Show all the cards")
  expect tab.count(css(".voting-card")) == 7
}

test "after one late card is printed, the next shows with its holder's, and each prints by itself" {
  set_time_limit(2m)
  tab = open_with(polled_sample(latecomers: ["Walter Finch"]))
  show_result(tab, "Voting cards")
  tab.click("Print Walter Finch’s card")
  admit(tab, "Tom Bell")
  expect tab.count(css(".voting-card")) == 8
  (holder, total) = each(("Tom Bell", "1 vote"), ("Maud Okafor", "3 votes"))
  tab.click("Print {holder}’s card")
  tab.set_printing(true)
  expect tab.texts(css(".voting-card :is(h3, .total)")) == [holder, total]
}

// Each latecomer is paired with the holder whose card they change. Rosa is left with none.
const arrivals: List<(Text, Text?)> = [
  ("Ben Thorne", "Alice Thorne"),
  ("Edith Crane", none),
  ("Ines Duarte", "Maud Okafor"),
  ("Sam Ito", none),
  ("Hugh Lind", "Maud Okafor"),
  ("Lena Hart", "Jonah Pike"),
]

test "whatever was on show, and whichever tab admits, the cards that changed come first" {
  set_time_limit(5m)
  (tab, second) = (open_with(polled_sample()), open_tab("/"))
  var rng = random.new(each(1, 2)), order = copy arrivals
  rng.shuffle(edit order)
  show_result(tab, "Voting cards")
  for (name, holder) in order {
    admit(if rng.chance(0.7) { tab } else { second }, name)
    if rng.chance(0.3) {
      for other in ["Returns", "Voting cards"] { show_result(tab, other) }
    }

    changed = [some(name), holder].filter_map(who => who)
    expect tab.texts(css(".voting-card h3")).starts_with(changed)
    if rng.chance(0.7) { tab.click("Print {changed[rng.below(changed.size)]}’s card") }
  }
}

test "a holder's card names the vote that has left it, and can be printed again" {
  tab = open_with(polled_sample(latecomers: ["Tom Bell", "Sam Ito"]))
  show_result(tab, "Voting cards")
  expect tab.texts(css(".voting-card h3")) == [
    "Sam Ito", "Tom Bell", "Maud Okafor", "Dev Raman", "Sofia Petrov", "Jonah Pike", "Alice Thorne",
  ]
  tab.click("Print Maud Okafor’s card")
  expect tab.texts(css(".voting-card :is(.total, li, .notice)")) == [
    "3 votes",
    "Own vote Free",
    "Ines Duarte via Tom Bell Against",
    "Hugh Lind Free",
    "Over the limit, and not to be cast: Priya Nair",
    "Came late to vote in person, and not to be cast: Tom Bell",
  ]
}
