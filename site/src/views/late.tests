// What each view of a question shows once latecomers have been admitted.
import random
import test_tabs { BrowserTab, becomes_true, css, open_tab }
import ../driver {
  admit, enter_six_returns, open_file, open_with, outline, polling, row, show_question, show_result,
  totals, turnout,
}
import ../rules/helpers { id_of, motion, polled_sample }
import ../rules/sample { sample_meeting }

with test_tabs

fn why_unused(tab: BrowserTab, name: Str) -> Text? {
  tab.texts(css(".unused dd")).get(try tab.texts(css(".unused dt button")).find(name))
}

test "the quorum is as it was, and a vote that was entrusted to the latecomer stays unused" {
  tab = open_with(polled_sample(latecomers: ["Walter Finch"]))
  expect tab.texts(css(".verdict"))
    == ["Quorum met 13 of 20 eligible members represented, just enough. 1 latecomer"]
  expect tab.texts(css(".agenda-standing"))
    == ["Quorum met · 13 of 20 · 1 latecomer", "Quorum met · 15 of 20", "No quorum · 12 of 20"]
  expect turnout(tab) == "5 in person, 8 by proxy, 7 unused at the opening"
  expect tab.count(css(".seat.tone-unused")) == 7
    and tab.count(css(".seat[data-tip$='then came late']")) == 1
  expect tab.texts(css(".results [role=tab] .badge")) == ["7", "6"]

  show_result(tab, "Unused votes")
  expect why_unused(tab, "Walter Finch") is none and tab.count(css(".unused dd")) == 6
  expect why_unused(tab, "Edith Crane")
    == "It stops with Walter Finch, who is absent and has signed no form. Walter Finch came after the opening, and can’t cast it."
  expect tab.is_visible("Came late, and voting in person: Walter Finch.")
}

test "the late card has one vote, is marked, and prints without the other six" {
  tab = polling()
  admit(tab, "Walter Finch")
  show_result(tab, "Voting cards")
  expect tab.count(css(".voting-card")) == 7
  expect tab.texts(css(".voting-card:has(.late) :is(h3, .late, .total, li)"))
    == ["Walter Finch", "Late", "1 vote", "Own vote Free"]

  tab.click("Print Walter Finch’s card")
  others = [".masthead", ".summary", ".poll", ".toolbar", ".toast", ".voting-card footer button"]
  expect others.all(part => tab.is_visible(css(part)))
  tab.set_printing(true)
  expect tab.texts(css(".voting-card h3")) == ["Walter Finch"]
    and tab.is_visible(css(".voting-card .late"))
  expect not others.any(part => tab.is_visible(css(part)))
  tab.set_printing(false)
  tab.click("Show all the cards")
  expect tab.count(css(".voting-card")) == 7
}

test "after one late card is printed, the next shows with its holder's, and each prints by itself" {
  set_time_limit(2m)
  tab = open_with(polled_sample(latecomers: ["Walter Finch"]))
  show_result(tab, "Voting cards")
  tab.click("Print Walter Finch’s card")
  admit(tab, "Tom Bell")
  expect tab.count(css(".voting-card")) == 8
  (holder, total) = each(("Tom Bell", "1 vote"), ("Maud Okafor", "3 votes"))
  tab.click("Print {holder}’s card")
  tab.set_printing(true)
  expect tab.texts(css(".voting-card :is(h3, .total)")) == [holder, total]
}

// Each latecomer is paired with the holder whose card they change. Rosa is left with none.
const arrivals: List<(Text, Text?)> = [
  ("Ben Thorne", "Alice Thorne"),
  ("Edith Crane", none),
  ("Ines Duarte", "Maud Okafor"),
  ("Sam Ito", none),
  ("Hugh Lind", "Maud Okafor"),
  ("Lena Hart", "Jonah Pike"),
]

test "whatever was on show, and whichever tab admits, the cards that changed come first" {
  set_time_limit(5m)
  (tab, second) = (open_with(polled_sample()), open_tab("/"))
  var rng = random.new(each(1, 2)), order = copy arrivals
  rng.shuffle(edit order)
  show_result(tab, "Voting cards")
  for (name, holder) in order {
    admit(if rng.chance(0.7) { tab } else { second }, name)
    if rng.chance(0.3) {
      for other in ["Returns", "Voting cards"] { show_result(tab, other) }
    }

    changed = [some(name), holder].filter_map(who => who)
    expect tab.texts(css(".voting-card h3")).starts_with(changed)
    if rng.chance(0.7) { tab.click("Print {changed[rng.below(changed.size)]}’s card") }
  }
}

test "a holder's card names the vote that has left it, and can be printed again" {
  tab = open_with(polled_sample(latecomers: ["Tom Bell", "Sam Ito"]))
  show_result(tab, "Voting cards")
  expect tab.texts(css(".voting-card h3")) == [
    "Sam Ito", "Tom Bell", "Maud Okafor", "Dev Raman", "Sofia Petrov", "Jonah Pike", "Alice Thorne",
  ]
  tab.click("Print Maud Okafor’s card")
  expect tab.texts(css(".voting-card :is(.total, li, .notice)")) == [
    "3 votes",
    "Own vote Free",
    "Ines Duarte via Tom Bell Against",
    "Hugh Lind Free",
    "Over the limit, and not to be cast: Priya Nair",
    "Came late to vote in person, and not to be cast: Tom Bell",
  ]
}

test "a latecomer's place with a holder goes to nobody else" {
  tab = open_with(polled_sample(latecomers: ["Tom Bell"]))
  expect turnout(tab) == "5 in person, 8 by proxy, 7 unused at the opening"
  expect tab.texts(css(".tally li")) == ["2 For", "1 Against", "1 Abstain", "9 Free"]
  show_result(tab, "Unused votes")
  expect why_unused(tab, "Priya Nair")
    == "It reaches Maud Okafor, who may hold 3 votes for others. Tom Bell, Ines Duarte and Hugh Lind signed earlier. Tom Bell came late, but that makes no room for it."
}

fn shows_the_turned_result(tab: BrowserTab) -> Bool {
  show_result(tab, "Result sheet")
  totals(tab) == "8 For, 8 Against, 1 Abstain, 0 blank, 0 unreturned, 3 unused"
    and tab.texts(css(".result-sheet :is(p, dl > div, li)"))[1..] == [
      "Quorum. 13 of 20 eligible members represented, and 13 needed. 4 latecomers came after that was counted.",
      "Latecomers. Yusuf Demir, Noor Haddad, Walter Finch and Edith Crane.",
      "Rule. A motion, in which “For” needs more than half of the deciding votes. “Abstain” is an abstention, and decides nothing.",
      "Not carried",
      "For 8",
      "Against 8",
      "Abstain 1",
      "Blank votes 0",
      "Unreturned votes 0",
      "Unused votes 3",
    ]
}

test "four latecomers turn the result, which outlasts a reload and a file" {
  set_time_limit(2m)
  tab = polling()
  enter_six_returns(tab)
  for name in ["Walter Finch", "Edith Crane", "Yusuf Demir", "Noor Haddad"] {
    admit(tab, name)
    tab.click("All Against on {name}’s card")
  }

  tab.click("Declare the result")
  expect shows_the_turned_result(tab)
  tab.reload()
  expect shows_the_turned_result(tab)

  tab.click("Download a copy")
  file = tab.downloads()[0].text()
  for control in ["New", "Blank meeting", "Replace"] { tab.click(control) }
  maud = Int(id_of(sample_meeting(), "Maud Okafor"))
  open_file(tab, file.replace(`"latecomers":[`, "\"latecomers\":[{maud},"))
  expect tab.has_text(css(".toast"), "That file isn’t a meeting") and totals(tab) == ""
  open_file(tab, file)
  expect shows_the_turned_result(tab)
}

test "the outline and a vote's journey show who came late, on that question alone" {
  tab = open_with(polled_sample(latecomers: ["Tom Bell", "Walter Finch"]))
  expect outline(tab)[..3] == [
    "Maud Okafor holds 2 In person",
    ". Tom Bell Came late",
    ". . Ines Duarte Against → Maud Okafor",
  ]
  expect outline(tab).has("Walter Finch Came late")
    and not tab.is_checked("Tom Bell is in the room")
  tab.click(row("Tom Bell"))
  expect tab.texts(css(".ending")) == [
    "Came late. Tom Bell votes in person, on a late card. That overrides the form naming Maud Okafor.",
  ]
  tab.click(row("Ines Duarte"))
  expect tab.texts(css(".journey li > small")) == ["absent", "came late", "in the room"]
  expect tab.has_text(css(".ending"), "Tom Bell came after the opening, and can’t cast it.")

  show_question(tab, 2)
  expect outline(tab)[1] == ". Tom Bell Dev Raman → Maud Okafor"
  show_result(tab, "All questions")
  tab.type("Search the members", "Walter")
  expect becomes_true(2s, () => {
    tab.texts(css("tbody :is(th, td)")).join(", ")
      == "Walter Finch, Came late, In person, In person, 0"
  })
}

test "the map marks each latecomer, and has no thread for their own vote" {
  tab = open_with(polled_sample(latecomers: ["Tom Bell", "Yusuf Demir", "Walter Finch"]))
  show_result(tab, "Map")
  expect tab.texts(css(".box:has(.came-late) text:not(.came-late)")).sorted()
    == ["Tom Bell", "Walter Finch", "Yusuf Demir"]
  expect tab.count(css(".box[aria-label$='Came late']")) == 3 and tab.count(css(".thread")) == 18
  expect tab.texts(css(".box[aria-label^=Maud] .cast")) == ["3"]
  expect tab.texts(css(".dead-end")).sorted() == ["✕ Absent at the opening", "✕ Goes in a circle"]
}

test "no run of clicks and typing breaks a poll that has latecomers" {
  set_time_limit(5m)
  tab = open_with(polled_sample(latecomers: ["Tom Bell", "Sam Ito", "Noor Haddad"]))
  tab.click(row("Tom Bell"))
  show_result(tab, each("Voting cards", "Returns"))
  tab.run_random_steps(40)
}

test "the late cards and their returns fit a phone" {
  tab = open_with(polled_sample(latecomers: ["Tom Bell"]))
  tab.resize(360, 740)
  for name in ["Voting cards", "Returns"] {
    show_result(tab, name)
    expect not tab.overflows_horizontally(css("html"))
  }
}
