// A tab whose save has failed, and another that has saved since.
import json
import random
import test_tabs { BrowserTab, css, open_tab }
import ../driver {
  open_with, polling, save_elsewhere, saved, saved_text, set_saved_text, show_result, totals,
}
import ../rules/helpers { meeting_of }
import ../rules/meeting { Meeting }

with test_tabs

const notice = "Another tab has saved other work"

fn standing(tab: BrowserTab) -> Text { tab.texts(css(".agenda-poll")).join("") }

// The first tab has raised Votes held and couldn't save that. The second has declared the poll.
fn overtaken() -> (BrowserTab, BrowserTab) {
  (first, second) = (polling(), open_tab("/"))
  first.set_storage_full(true)
  first.click("Votes held: one more")
  first.set_storage_full(false)
  show_result(second, "Returns")
  for control in ["All For on Dev Raman’s card", "Declare the result", "Declare"] {
    second.click(control)
  }

  (first, second)
}

test "a tab whose save failed says that another has saved since, and keeps the copy that's chosen" {
  set_time_limit(3m)
  (first, second) = overtaken()
  if not first.is_visible(notice) { first.click("Chain length: one more") }
  second.reload()
  expect standing(second) == "Carried" and totals(second).starts_with("3 For")
  expect first.is_visible(notice) and not second.is_visible(notice)

  first.click("Download this tab’s copy")
  unsaved = json.decode<Meeting>(first.downloads()[0].text())
  expect unsaved.limits.votes_held == 4 and unsaved.polls.all((_, poll) => poll.returns.is_empty())
  expect standing(second) == "Carried"

  (choice, expected) = each(
    ("Keep the other tab’s copy", ("Carried", "3")),
    ("Keep this tab’s copy", ("Poll open · 6 cards out", "4")),
  )

  first.click(choice)
  for tab in [first, second] {
    expect not tab.is_visible(notice) and (standing(tab), tab.value("Votes held")) == expected
  }

  first.reload()
  expect (standing(first), first.value("Votes held")) == expected and first.browser_messages() == []
}

test "keeping this tab's copy ends the question even if it can't be saved, until the other saves again" {
  set_time_limit(3m)
  (first, second) = (polling(), open_tab("/"))
  first.set_storage_full(true)
  first.click("Votes held: one more")
  first.set_storage_full(false)
  show_result(second, "Returns")
  second.click("All For on Dev Raman’s card")
  first.set_storage_full(true)
  first.click("Keep this tab’s copy")
  expect not first.is_visible(notice) and totals(second).starts_with("3 For")

  first.set_storage_full(false)
  second.click("All For on Alice Thorne’s card")
  expect first.is_visible(notice)
  first.click("Keep the other tab’s copy")
  expect totals(first).starts_with("5 For") and first.value("Votes held") == "3"
  expect first.is_disabled("Undo last change")
}

fn unsaved_tab() -> BrowserTab {
  tab = open_with(meeting_of("Ann"))
  tab.set_storage_full(true)
  tab.click("Votes held: one more")
  tab.set_storage_full(false)
  tab
}

test "a tab that slept asks at its next change, and holds that with the rest" {
  set_time_limit(3m)
  (tab, theirs) = (unsaved_tab(), meeting_of("Ann Bo"))
  save_elsewhere(tab, theirs, is_heard: false)
  (control, mine) = each(("Chain length: one more", "3 4"), ("Undo last change", "2 3"))
  tab.click(control)
  for key in ["enter", "escape", "escape", "escape"] { tab.press(key) }
  expect tab.is_visible(notice) and saved(tab) == theirs
  if each(true, false) {
    tab.click("Keep this tab’s copy")
    expect stored(tab) == mine and saved(tab)?.members.size == 1
  } else {
    tab.click("Keep the other tab’s copy")
    expect tab.is_visible("Bo is in the room") and tab.is_disabled("Undo last change")
    expect saved(tab) == theirs
  }
}

test "with no other tab's work at stake, the next change is saved without asking" {
  set_time_limit(2m)
  tab = unsaved_tab()
  var same = meeting_of("Ann")
  same.limits.votes_held = 4
  match each("untouched", "cleared", "changed back", "the same change") {
    "cleared" => set_saved_text(tab, none)
    "changed back" => for names in ["Ann Bo", "Ann"] { save_elsewhere(tab, meeting_of(names)) }
    "the same change" => save_elsewhere(tab, same)
    else => {}
  }

  tab.click("Chain length: one more")
  expect not tab.is_visible(notice) and stored(tab) == "3 4"
}

test "the question goes if the other tab takes its work back, and what was held is saved next time" {
  set_time_limit(2m)
  tab = unsaved_tab()
  save_elsewhere(tab, meeting_of("Ann Bo"), is_heard: false)
  tab.click("Chain length: one more")
  expect tab.is_visible(notice)
  save_elsewhere(tab, meeting_of("Ann"))
  expect not tab.is_visible(notice) and (shown(tab), stored(tab)) == ("3 4", "2 3")
  tab.click("Votes held: one more")
  expect stored(tab) == "3 5"
}

test "another tab's copy can be kept even if this page can't read it" {
  tab = unsaved_tab()
  set_saved_text(tab, "from a newer page")
  tab.click("Keep the other tab’s copy")
  expect tab.has_text(css("main .alert"), "can’t be read")
  expect saved_text(tab) == "from a newer page"
}

test "discarding a save that can't be read spares what another tab has saved in its place" {
  (tab, theirs) = (open_tab("/"), meeting_of("Ann Bo"))
  set_saved_text(tab, "damaged")
  tab.reload()
  tab.set_storage_full(true)
  for control in ["Votes held: one more", "Discard it"] { tab.click(control) }
  save_elsewhere(tab, theirs, is_heard: false)
  tab.click("Discard")
  expect tab.is_visible(notice) and saved(tab) == theirs
}

// These two limits stand for the whole meeting.
fn shown(tab: BrowserTab) -> Text { "{tab.value("Chain length")} {tab.value("Votes held")}" }

fn stored(tab: BrowserTab) -> Text {
  limits = saved(tab)?.limits else panic("a meeting is saved")
  "{limits.handoffs} {limits.votes_held}"
}

const edits: List<Text> = [
  "Chain length: one more",
  "Votes held: one more",
  "Undo last change",
  "Redo",
]

test "however two tabs edit and the storage fills, neither saves over what it hasn't shown" {
  set_time_limit(5m)
  tabs = [open_with(meeting_of("Ann")), open_tab("/")]
  var rng = random.new(each(1..=3)), is_full = false

  // Each is the last save that its tab has shown, or has been told to replace.
  var known = [stored(tabs[0]), stored(tabs[0])], has_unsaved = [false, false], questions = 0
  for _ in 0..50 {
    if rng.chance(0.35) {
      is_full = not is_full
      for tab in tabs { tab.set_storage_full(is_full) }
    }

    at = rng.below(2)
    (tab, before, mine) = (tabs[at], stored(tabs[at]), shown(tabs[at]))
    if before == mine { known[at] = before }
    if tab.is_visible(notice) {
      keeps_mine = rng.chance(0.5)
      tab.click(if keeps_mine { "Keep this tab’s copy" } else { "Keep the other tab’s copy" })
      expect shown(tab) == if keeps_mine { mine } else { before }
      known[at] = before
      questions += 1
    } else {
      usable = edits.filter(control => tab.is_enabled(control))
      tab.click(usable[rng.below(usable.size)])
    }

    now = stored(tab)
    expect now == before or before == known[at]
    expect is_full or now == shown(tab)
    has_unsaved[at] = shown(tab) != now
    for which, any_tab in tabs {
      if not has_unsaved[which] {
        expect shown(any_tab) == now
        known[which] = now
      }

      expect any_tab.is_visible(notice) == (now != known[which] and now != shown(any_tab))
    }
  }

  expect questions > 0
}
