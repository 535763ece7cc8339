import test_tabs { BrowserTab, css, open_tab }
import ../driver { open_with, row }
import ../rules/helpers { meeting_of }

with test_tabs

// Leaves the quorum at two thirds.
fn needed_by_each_share(tab: BrowserTab) -> List<Text> {
  ["more than half", "one third", "two thirds"].flat_map(share => {
    tab.type("Quorum unit", share)
    tab.texts(css(".quorum-line"))
  })
}

fn open_roll(size: Size) -> BrowserTab {
  open_with(meeting_of(List.filled_by(size, n => "M{n}").join(" ")))
}

test "the quorum can be more than half or a third or two, which follows the roll" {
  tab = open_tab("/")
  expect needed_by_each_share(tab) == ["11 needed", "7 needed", "14 needed"]
  expect tab.texts(css(".verdict")) == ["No quorum 13 of 20 eligible members represented, 1 short."]

  tab.click(row("Rosa Quill"))
  tab.click("Eligible to vote")
  expect needed_by_each_share(tab) == ["11 needed", "7 needed", "14 needed"]
  tab.reload()
  expect tab.texts(css(".verdict"))
    == ["Quorum met 14 of 21 eligible members represented, just enough."]
}

test "a share of two hundred is exact, where no percentage is" {
  set_time_limit(2m)
  expect needed_by_each_share(open_roll(200)) == ["101 needed", "67 needed", "134 needed"]
}

test "no share of nobody is a quorum" {
  tab = open_roll(0)
  expect needed_by_each_share(tab) == ["1 needed", "1 needed", "1 needed"]
  expect tab.texts(css(".verdict strong")) == ["No quorum"]
}
