import test_tabs { BrowserTab, css }
import ../driver {
  admit, enter_card, enter_six_returns, open_file, polling, save_elsewhere, saved, show_result,
  totals,
}
import ../rules/helpers { id_of, march }
import ../rules/sample { sample_meeting }

with test_tabs

fn without_devs_card() -> BrowserTab {
  tab = polling()
  enter_six_returns(tab)
  for control in ["Take back Dev Raman’s card", "Declare the result", "Declare"] {
    tab.click(control)
  }

  tab
}

fn sheet(tab: BrowserTab) -> List<Text> {
  tab.texts(css(".result-sheet :is(p, h3, h4, dl > div, li, footer)"))
}

test "the sheet has the result, and names each unreturned vote, whatever is edited later" {
  tab = without_devs_card()
  expected: List<Text> = [
    "Larkhill Allotment Society · Result of the poll on question 1",
    "Raise the plot rent by £5",
    "Quorum. 13 of 20 eligible members represented, and 13 needed.",
    "Rule. A motion, in which “For” needs more than half of the deciding votes. “Abstain” is an abstention, and decides nothing.",
    "Carried",
    "For 5",
    "Against 4",
    "Abstain 1",
    "Blank votes 0",
    "Unreturned votes 3",
    "Unused votes 7",
    "Votes on cards that weren’t returned",
    "Dev Raman’s card: Dev Raman, Clara Voss (For) and Otto Marsh (For)",
    "Signed, for the scrutineers Date",
  ]

  expect sheet(tab) == expected
  var meeting = saved(tab) else panic("the poll is saved")
  (meeting.title, meeting.limits.quorum) = ("Chess Club", :members(2))
  meeting.rename(id_of(meeting, "Otto Marsh"), "Otto Moss")
  meeting.remove_member(id_of(meeting, "Dev Raman"), agreed: meeting.members.keys())
  save_elsewhere(tab, meeting)
  expect tab.value("Society’s name") == "Chess Club" and sheet(tab) == expected
}

test "the sheet is the same whoever cast which free vote" {
  set_time_limit(2m)
  tab = without_devs_card()
  before = tab.texts(css(".result-sheet"))
  tab.click("Reopen")
  expect tab.count(css(".results [role=tab]", showing: "Result sheet")) == 0
  enter_card(tab, "Maud Okafor", "2", "")
  enter_card(tab, "Alice Thorne", "1", "1")
  for control in ["Declare the result", "Declare"] { tab.click(control) }
  expect before.size == 1 and tab.texts(css(".result-sheet")) == before
}

test "undoing the declaration goes back to the returns" {
  tab = without_devs_card()
  tab.click("Undo last change")
  expect tab.count(css(".result-sheet")) == 0 and tab.is_enabled("All For on Dev Raman’s card")
}

test "the sheet prints by itself" {
  tab = without_devs_card()
  var meeting = saved(tab) else panic("the poll is saved")
  meeting.set_signed(id_of(meeting, "Sam Ito"), march(31))
  save_elsewhere(tab, meeting)
  others = [
    ".masthead",
    ".setup",
    ".postdated",
    ".summary",
    ".poll",
    ".results [role=tablist]",
    ".results .toolbar",
    ".inspector",
  ]
  expect others.all(part => tab.is_visible(css(part)))
  tab.set_printing(true)
  expect tab.is_visible(css(".result-sheet")) and not others.any(part => tab.is_visible(css(part)))
}

test "the returns and the sheet fit a phone" {
  tab = without_devs_card()
  tab.resize(360, 740)
  for name in ["Returns", "Result sheet"] {
    show_result(tab, name)
    expect not tab.overflows_horizontally(css("html"))
  }
}

fn shows_the_turned_result(tab: BrowserTab) -> Bool {
  show_result(tab, "Result sheet")
  totals(tab) == "8 For, 8 Against, 1 Abstain, 0 blank, 0 unreturned, 3 unused"
    and tab.texts(css(".result-sheet :is(p, dl > div, li)"))[1..] == [
      "Quorum. 13 of 20 eligible members represented, and 13 needed. 4 latecomers came after that was counted.",
      "Latecomers. Yusuf Demir, Noor Haddad, Walter Finch and Edith Crane.",
      "Rule. A motion, in which “For” needs more than half of the deciding votes. “Abstain” is an abstention, and decides nothing.",
      "Not carried",
      "For 8",
      "Against 8",
      "Abstain 1",
      "Blank votes 0",
      "Unreturned votes 0",
      "Unused votes 3",
    ]
}

test "four latecomers turn the result, which outlasts a reload and a file" {
  set_time_limit(2m)
  tab = polling()
  enter_six_returns(tab)
  for name in ["Walter Finch", "Edith Crane", "Yusuf Demir", "Noor Haddad"] {
    admit(tab, name)
    tab.click("All Against on {name}’s card")
  }

  tab.click("Declare the result")
  expect shows_the_turned_result(tab)
  tab.reload()
  expect shows_the_turned_result(tab)

  tab.click("Download a copy")
  file = tab.downloads()[0].text()
  for control in ["New", "Blank meeting", "Replace"] { tab.click(control) }
  maud = Int(id_of(sample_meeting(), "Maud Okafor"))
  open_file(tab, file.replace(`"latecomers":[`, "\"latecomers\":[{maud},"))
  expect tab.has_text(css(".toast"), "That file isn’t a meeting") and totals(tab) == ""
  open_file(tab, file)
  expect shows_the_turned_result(tab)
}
