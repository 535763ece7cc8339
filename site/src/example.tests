// The README's example, step by step. Change the two together.
import test_tabs { css, open_tab }
import ./driver { admit, enter_card, row, show_result, totals, turnout }

with test_tabs

test "the README's example takes the sample's first question from the roll to its result" {
  set_time_limit(2m)
  tab = open_tab("/")
  expect tab.texts(css(".summary h2")) == ["Raise the plot rent by £5"]
  expect tab.has_text(css(".verdict"), "13 of 20 eligible members represented, just enough.")
  expect turnout(tab) == "5 in person, 8 by proxy, 7 unused"

  tab.click(row("Priya Nair"))
  expect tab.has_text(
    css(".ending"),
    "It reaches Maud Okafor, who may hold 3 votes for others. Tom Bell, Ines Duarte and Hugh Lind signed earlier.",
  )

  show_result(tab, "Voting cards")
  expect tab.count(css(".voting-card")) == 6
  expect tab.texts(css(".voting-card:first-child :is(h3, .total, li)")) == [
    "Maud Okafor",
    "4 votes",
    "Own vote Free",
    "Tom Bell For",
    "Ines Duarte via Tom Bell Against",
    "Hugh Lind Free",
  ]

  for control in ["Open the poll", "Open with this rule"] { tab.click(control) }
  expect tab.has_text(css(".poll-rule"), "“For” needs more than half")
  enter_card(tab, "Maud Okafor", "1", "1")
  expect totals(tab).starts_with("2 For, 2 Against, 0 Abstain, ")
  for (holder, button, so_far) in [
    ("Dev Raman", "All For", "5 For, 2 Against, 0 Abstain, "),
    ("Sofia Petrov", "All Against", "5 For, 3 Against, 0 Abstain, "),
    ("Jonah Pike", "All For", "6 For, 3 Against, 1 Abstain, "),
    ("Alice Thorne", "All For", "8 For, 3 Against, 1 Abstain, "),
    ("Rosa Quill", "All Against", "8 For, 4 Against, 1 Abstain, "),
  ] {
    tab.click("{button} on {holder}’s card")
    expect totals(tab).starts_with(so_far)
  }

  admit(tab, "Walter Finch")
  for control in ["All Against on Walter Finch’s card", "Declare the result"] { tab.click(control) }
  expect tab.texts(css(".result-sheet .declared")) == ["Carried"]
  expect totals(tab) == "8 For, 5 Against, 1 Abstain, 0 blank, 0 unreturned, 6 unused"
}
