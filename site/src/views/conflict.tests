// A tab whose save has failed, and another that has saved since.
import json
import test_tabs { BrowserTab, css, open_tab }
import ../driver { open_poll, saved, show_result, totals }
import ../rules/meeting { Meeting }

with test_tabs

const notice = "Another tab has saved since"

fn standing(tab: BrowserTab) -> Text { tab.texts(css(".agenda-poll")).join("") }

// The first tab has raised Votes held and couldn't save that. The second has declared the poll.
fn overtaken() -> (BrowserTab, BrowserTab) {
  (first, second) = (open_tab("/"), open_tab("/"))
  open_poll(first)
  first.set_storage_full(true)
  first.click("Votes held: one more")
  first.set_storage_full(false)
  show_result(second, "Returns")
  for control in ["All For on Dev Raman’s card", "Declare the result", "Declare"] {
    second.click(control)
  }

  (first, second)
}

test "a tab whose save failed says that another has saved since, and keeps the copy that's chosen" {
  set_time_limit(3m)
  (first, second) = overtaken()
  if not first.is_visible(notice) { first.click("Chain length: one more") }
  second.reload()
  expect standing(second) == "Carried" and totals(second).starts_with("3 For")
  expect first.is_visible(notice) and not second.is_visible(notice)

  first.click("Download this tab’s copy")
  unsaved = json.decode<Meeting>(first.downloads()[0].text())
  expect unsaved.limits.votes_held == 4 and unsaved.polls.all((_, poll) => poll.returns.is_empty())
  expect standing(second) == "Carried"

  (choice, expected) = each(
    ("Keep the other tab’s copy", ("Carried", "3")),
    ("Keep this tab’s copy", ("Poll open · 6 cards out", "4")),
  )

  first.click(choice)
  for tab in [first, second] {
    expect not tab.is_visible(notice) and (standing(tab), tab.value("Votes held")) == expected
  }

  first.reload()
  expect (standing(first), first.value("Votes held")) == expected and first.browser_messages() == []
}
