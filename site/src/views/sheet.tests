import test_tabs { BrowserTab, css }
import ../driver { enter_card, enter_six_returns, polling, save_elsewhere, saved, show_result }
import ../rules/helpers { id_of, march }

with test_tabs

fn without_devs_card() -> BrowserTab {
  tab = polling()
  enter_six_returns(tab)
  for control in ["Take back Dev Raman’s card", "Declare the result", "Declare"] {
    tab.click(control)
  }

  tab
}

fn sheet(tab: BrowserTab) -> List<Text> {
  tab.texts(css(".result-sheet :is(p, h3, h4, dl > div, li, footer)"))
}

test "the sheet has the result, and names each unreturned vote, whatever is edited later" {
  tab = without_devs_card()
  expected: List<Text> = [
    "Larkhill Allotment Society · Result of the poll on question 1",
    "Raise the plot rent by £5",
    "Quorum. 13 of 20 eligible members represented, and 13 needed.",
    "Rule. A motion, in which “For” needs more than half of the deciding votes. “Abstain” is an abstention, and decides nothing.",
    "Carried",
    "For 5",
    "Against 4",
    "Abstain 1",
    "Blank votes 0",
    "Unreturned votes 3",
    "Unused votes 7",
    "Votes on cards that weren’t returned",
    "Dev Raman’s card: Dev Raman, Clara Voss (For) and Otto Marsh (For)",
    "Signed, for the scrutineers Date",
  ]

  expect sheet(tab) == expected
  var meeting = saved(tab) else panic("the poll is saved")
  (meeting.title, meeting.limits.quorum) = ("Chess Club", :members(2))
  meeting.rename(id_of(meeting, "Otto Marsh"), "Otto Moss")
  meeting.remove_member(id_of(meeting, "Dev Raman"), agreed: meeting.members.keys())
  save_elsewhere(tab, meeting)
  expect tab.value("Society’s name") == "Chess Club" and sheet(tab) == expected
}

test "the sheet is the same whoever cast which free vote" {
  set_time_limit(2m)
  tab = without_devs_card()
  before = tab.texts(css(".result-sheet"))
  tab.click("Reopen")
  expect tab.count(css(".results [role=tab]", showing: "Result sheet")) == 0
  enter_card(tab, "Maud Okafor", "2", "")
  enter_card(tab, "Alice Thorne", "1", "1")
  for control in ["Declare the result", "Declare"] { tab.click(control) }
  expect before.size == 1 and tab.texts(css(".result-sheet")) == before
}

test "undoing the declaration goes back to the returns" {
  tab = without_devs_card()
  tab.click("Undo last change")
  expect tab.count(css(".result-sheet")) == 0 and tab.is_enabled("All For on Dev Raman’s card")
}

test "the sheet prints by itself" {
  tab = without_devs_card()
  var meeting = saved(tab) else panic("the poll is saved")
  meeting.set_signed(id_of(meeting, "Sam Ito"), march(31))
  save_elsewhere(tab, meeting)
  others = [
    ".masthead",
    ".setup",
    ".postdated",
    ".summary",
    ".poll",
    ".results [role=tablist]",
    ".results .toolbar",
    ".inspector",
  ]
  expect others.all(part => tab.is_visible(css(part)))
  tab.set_printing(true)
  expect tab.is_visible(css(".result-sheet")) and not others.any(part => tab.is_visible(css(part)))
}

test "the returns and the sheet fit a phone" {
  tab = without_devs_card()
  tab.resize(360, 740)
  for name in ["Returns", "Result sheet"] {
    show_result(tab, name)
    expect not tab.overflows_horizontally(css("html"))
  }
}
