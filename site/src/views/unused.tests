// The report on unused votes, and what latecomers do and don't change in it.
import test_tabs { BrowserTab, css, open_tab }
import ../driver { open_with, show_result, turnout }
import ../rules/helpers { polled_sample }

with test_tabs

fn why_unused(tab: BrowserTab, name: Str) -> Text? {
  tab.texts(css(".unused dd")).get(try tab.texts(css(".unused dt button")).find(name))
}

test "every unused vote is named and explained" {
  tab = open_tab("/")
  show_result(tab, "Unused votes")
  expect tab.texts(css(".unused h3")).map(text => text.lower_ascii()) == [
    "over the holding limit · 1",
    "chain too long · 1",
    "goes in a circle · 2",
    "holder absent · 1",
    "form withdrawn · 1",
    "absent with no form · 1",
  ]
  expect tab.texts(css(".unused dt button")) == [
    "Priya Nair", "Wren Abara", "Noor Haddad", "Felix Grant", "Edith Crane", "Yusuf Demir",
    "Walter Finch",
  ]
  expect tab.texts(css(".unused dt small"))
    == [14, 10, 11, 12, 15, 1].map(day => "Signed Dec {day}, 2026")
  expect tab.texts(css(".unused dd"))[0]
    == "It reaches Maud Okafor, who may hold 3 votes for others. Tom Bell, Ines Duarte and Hugh Lind signed earlier."
  expect tab.is_visible("Not eligible, and so without a vote: Rosa Quill.")
  tab.click("Priya Nair")
  expect tab.value("Name") == "Priya Nair"
}

test "the quorum is as it was, and a vote that was entrusted to the latecomer stays unused" {
  tab = open_with(polled_sample(latecomers: ["Walter Finch"]))
  expect tab.texts(css(".verdict"))
    == ["Quorum met 13 of 20 eligible members represented, just enough. 1 latecomer"]
  expect tab.texts(css(".agenda-standing"))
    == ["Quorum met · 13 of 20 · 1 latecomer", "Quorum met · 15 of 20", "No quorum · 12 of 20"]
  expect turnout(tab) == "5 in person, 8 by proxy, 7 unused at the opening"
  expect tab.count(css(".seat.tone-unused")) == 7
    and tab.count(css(".seat[data-tip$='then came late']")) == 1
  expect tab.texts(css(".results [role=tab] .badge")) == ["7", "6"]

  show_result(tab, "Unused votes")
  expect why_unused(tab, "Walter Finch") is none and tab.count(css(".unused dd")) == 6
  expect why_unused(tab, "Edith Crane")
    == "It stops with Walter Finch, who is absent and has signed no form. Walter Finch came after the opening, and can’t cast it."
  expect tab.is_visible("Came late, and voting in person: Walter Finch.")
}

test "a latecomer's place with a holder goes to nobody else" {
  tab = open_with(polled_sample(latecomers: ["Tom Bell"]))
  expect turnout(tab) == "5 in person, 8 by proxy, 7 unused at the opening"
  expect tab.texts(css(".tally li")) == ["2 For", "1 Against", "1 Abstain", "9 Free"]
  show_result(tab, "Unused votes")
  expect why_unused(tab, "Priya Nair")
    == "It reaches Maud Okafor, who may hold 3 votes for others. Tom Bell, Ines Duarte and Hugh Lind signed earlier. Tom Bell came late, but that makes no room for it."
}
