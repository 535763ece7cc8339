import test_tabs { BrowserTab, css, open_tab }
import ../driver { open_with, row, saved }
import ../rules/helpers { meeting_of }
import ../rules/meeting { Limits }

with test_tabs

// Leaves the quorum at two thirds.
fn needed_by_each_share(tab: BrowserTab) -> List<Text> {
  ["more than half", "one third", "two thirds"].flat_map(share => {
    tab.type("Quorum unit", share)
    tab.texts(css(".quorum-line"))
  })
}

fn open_roll(size: Size) -> BrowserTab {
  open_with(meeting_of(List.filled_by(size, n => "M{n}").join(" ")))
}

test "the quorum can be more than half or a third or two, which follows the roll" {
  tab = open_tab("/")
  expect needed_by_each_share(tab) == ["11 needed", "7 needed", "14 needed"]
  expect tab.texts(css(".verdict")) == ["No quorum 13 of 20 eligible members represented, 1 short."]

  tab.click(row("Rosa Quill"))
  tab.click("Eligible to vote")
  expect needed_by_each_share(tab) == ["11 needed", "7 needed", "14 needed"]
  tab.reload()
  expect tab.texts(css(".verdict"))
    == ["Quorum met 14 of 21 eligible members represented, just enough."]
}

test "a share of two hundred is exact, where no percentage is" {
  set_time_limit(2m)
  expect needed_by_each_share(open_roll(200)) == ["101 needed", "67 needed", "134 needed"]
}

test "no share of nobody is a quorum" {
  tab = open_roll(0)
  expect needed_by_each_share(tab) == ["1 needed", "1 needed", "1 needed"]
  expect tab.texts(css(".verdict strong")) == ["No quorum"]
}

// These sizes leave every remainder by two and by three, and the rules are worded without division.
test "each share needs the fewest members who would outweigh the rest as it says" {
  set_time_limit(2m)
  size = each(1..=6)
  counts = List.filled_by(size, n => n + 1)
  fewest = [
    counts.first_where(n => n > size - n),
    counts.first_where(n => 2 * n >= size - n),
    counts.first_where(n => n >= 2 * (size - n)),
  ]

  expect needed_by_each_share(open_roll(size))
    == fewest.map(n => "{n else panic("everyone is enough")} needed")
}

test "going back from a share to a number keeps the bar where it was" {
  tab = open_tab("/")
  for (unit, number) in [("members", "14"), ("%", "70")] {
    tab.type("Quorum unit", "two thirds")
    expect tab.value("Quorum unit") == "two_thirds" and tab.count(css(".quorum-field input")) == 0
    tab.type("Quorum unit", unit)
    expect tab.value("Quorum") == number
  }
}

// None of these is a default or the sample's, so a limit that's put back would show.
test "renaming the society leaves the limits as they were set" {
  tab = open_tab("/")
  tab.type("Quorum unit", "members")
  fields = [
    ("Chain length", "1"), ("Votes held", "5"), ("Quorum", "12"), ("Society’s name", "Chess Club"),
  ]
  for (field, typed) in fields {
    tab.type(field, typed)
    tab.press("enter")
  }

  if each(true, false) { tab.reload() }
  for (field, typed) in fields { expect tab.value(field) == typed }
  expect tab.value("Quorum unit") == "members"
}

test "each control that may change a limit changes just the one that it names" {
  set_time_limit(2m)
  was = Limits { handoffs: 1, votes_held: 5, quorum: :members(12) }
  var meeting = meeting_of("Ann>Bo Bo>Cy Cy*")
  meeting.limits = was
  tab = open_with(meeting)
  tab.click(row("Ann"))
  (control, typed, limits) = each(
    ("Chain length: one fewer", "", Limits { ..was, handoffs: 0 }),
    ("Votes held: one more", "", Limits { ..was, votes_held: 6 }),
    ("Votes held", "7", Limits { ..was, votes_held: 7 }),
    ("Quorum", "9", Limits { ..was, quorum: :members(9) }),
    ("Quorum unit", "one third", Limits { ..was, quorum: :one_third }),
    ("the chain length were 2", "", Limits { ..was, handoffs: 2 }),
    ("Ann came in person", "", was),
  )

  if typed.is_empty() { tab.click(control) } else { tab.type(control, typed) }
  tab.focus("Name")
  expect saved(tab)?.limits == limits
}
