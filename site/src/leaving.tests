// Leaving the page never loses work without the browser asking first, and otherwise it doesn't ask.
import test_tabs { BrowserTab, css, open_tab }

with test_tabs

fn asks_at_reload(tab: BrowserTab) -> Bool {
  tab.reload()
  tab.browser_messages() == ["Leave site?"]
}

test "a dialog holds the page just while something is typed in it" {
  set_time_limit(2m)
  (opener, field, submit) = each(
    ("Add members", css("textarea"), "Add to the roll"),
    ("Add a question", css("dialog label input"), "Save"),
    ("Edit question", css("#choice-0"), "Save"),
  )

  tab = open_tab("/")
  tab.click("New")
  tab.click("Blank meeting")
  tab.click(opener)
  ending = each("untouched", "typed", "saved", "canceled")
  if ending != "untouched" { tab.type(field, "Zed") }
  if ending == "saved" { tab.click(submit) }
  if ending == "canceled" { tab.click("Cancel") }
  expect asks_at_reload(tab) == (ending == "typed")
}

test "a change that couldn't be saved holds the page until one is" {
  tab = open_tab("/")
  tab.set_storage_full(true)
  tab.click("Votes held: one more")
  stays_full = each(true, false)
  tab.set_storage_full(stays_full)
  tab.click("Votes held: one more")
  expect asks_at_reload(tab) == stays_full
  expect tab.value("Votes held") == if stays_full { "3" } else { "5" }
}
