// Leaving the page or a dialog asks first if that would lose work, and otherwise it doesn't ask.
import test_tabs { BrowserTab, css, open_tab }

with test_tabs

fn asks_at_reload(tab: BrowserTab) -> Bool {
  tab.reload()
  tab.browser_messages() == ["Leave site?"]
}

test "a dialog holds the page just while something is typed in it" {
  set_time_limit(2m)
  (opener, field, submit) = each(
    ("Add members", css("textarea"), "Add to the roll"),
    ("Add a question", css("dialog label input"), "Save"),
    ("Edit question", css("#choice-0"), "Save"),
  )

  tab = open_tab("/")
  tab.click("New")
  tab.click("Blank meeting")
  tab.click(opener)
  ending = each("untouched", "typed", "saved", "canceled")
  if ending != "untouched" { tab.type(field, "Zed") }
  if ending == "saved" { tab.click(submit) }
  if ending == "canceled" { tab.click("Cancel") }
  expect asks_at_reload(tab) == (ending == "typed")
}

test "a change that couldn't be saved holds the page until one is" {
  tab = open_tab("/")
  tab.set_storage_full(true)
  tab.click("Votes held: one more")
  stays_full = each(true, false)
  tab.set_storage_full(stays_full)
  tab.click("Votes held: one more")
  expect asks_at_reload(tab) == stays_full
  expect tab.value("Votes held") == if stays_full { "3" } else { "5" }
}

test "Escape asks just when something is typed, in whichever field, and Cancel never does" {
  set_time_limit(3m)
  (opener, field, typed) = each(
    ("Add members", css("textarea"), "Zed"),
    ("Add members", css("dialog [type=date]"), "2027-02-03"),
    ("Add a question", css("dialog label input"), "Zed"),
    ("Edit question", css("dialog label input"), "Zed"),
    ("Edit question", css("#choice-2"), "Zed"),
  )

  tab = open_tab("/")
  tab.click(opener)
  tab.press("escape")
  expect tab.count(css("dialog")) == 0

  tab.click(opener)
  tab.type(field, typed)
  tab.click("Cancel")
  expect tab.count(css("dialog")) == 0

  tab.click(opener)
  tab.type(field, typed)
  tab.press("escape")
  expect tab.is_visible("Discard what you’ve typed?")
  tab.click("Go back")
  expect tab.value(field) == typed
  tab.press("escape")
  tab.click("Discard")
  expect tab.count(css("dialog")) == 0 and tab.is_disabled("Undo last change")
}

// After a few in a row, Chromium sends each Escape to both dialogs, and the question comes straight
// back. Measuring the field makes this run there.
test "no run of Escapes loses what's typed" {
  set_time_limit(2m)
  (opener, field) = each(("Add members", css("textarea")), ("Edit question", css("#choice-2")))
  tab = open_tab("/")
  tab.click(opener)
  tab.type(field, "Zed")
  expect tab.bounding_box(field).width > 0.0
  for _ in 0..4 {
    tab.press("escape")
    expect tab.is_visible("Discard what you’ve typed?")
    tab.press("escape")
    expect tab.is_visible(field) and tab.value(field) == "Zed"
  }

  tab.press("escape")
  tab.click("Discard")
  expect tab.count(css("dialog")) == 0
}
