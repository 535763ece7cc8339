// Choosing a member by name, in each of the fields that do it.
import json
import random
import test_tabs { BrowserTab, css, open_tab }
import ../driver { open_with, pick_holder, pick_latecomer, row, saved, set_saved_text }
import ../rules/helpers { id_of, meeting_of, motion, open_as_offered }
import ../rules/meeting { Meeting, look_of }
import ../rules/sample { sample_meeting }

with test_tabs

fn rows(tab: BrowserTab) -> List<Text> { tab.texts(css("[role=listbox] [role=option]")) }

fn admitted(tab: BrowserTab) -> List<MemberId> {
  saved(tab)?.polls[motion].latecomers.keys() else []
}

// Ann Lee has been renamed since the opening, and Yusuf Demir removed and added again.
fn changed_since_opening() -> Meeting {
  var meeting = sample_meeting()
  for name in ["Joann Lee", "Ann Lee"] { _ = meeting.add_member(name) }
  meeting.limits.quorum = :percent(10)
  open_as_offered(edit meeting, motion)
  meeting.rename(id_of(meeting, "Ann Lee"), "Anne Lee")
  meeting.remove_member(id_of(meeting, "Yusuf Demir"))
  _ = meeting.add_member("Yusuf Demir")
  meeting
}

test "a whole name from the opening admits that member" {
  set_time_limit(2m)
  meeting = changed_since_opening()
  (tab, name) = (open_with(meeting), each("Ann Lee", "Yusuf Demir"))
  tab.click("Admit a latecomer")
  pick_latecomer(tab, name)
  expect admitted(tab) == [id_of(meeting.as_of(motion), name)]
}

test "a member who was removed and added again has two rows that read differently" {
  tab = open_with(changed_since_opening())
  tab.click("Admit a latecomer")
  tab.type("Latecomer’s name", "Yusuf Demir")
  expect rows(tab) == ["Yusuf Demir", "Yusuf Demir (added since the opening)"]
}

test "Enter in an empty field admits nobody, and enters no form" {
  set_time_limit(2m)
  meeting = changed_since_opening()
  tab = open_with(meeting)
  (opener, field) =
    each((Text("Admit a latecomer"), "Latecomer’s name"), (row("Walter Finch"), "Holder"))
  for control in [opener, field] { tab.click(control) }
  tab.press("enter")
  expect saved(tab) == meeting and tab.count(css("dialog .alert")) == 0
}

// These hold one another, differ by an accent, or read like a row that has a note.
const confusable: List<Text> = [
  "Ann",
  "Joann",
  "Anne",
  "Irene",
  "René",
  "Ann (now Anne)",
  "Ann (added since the opening)",
]

fn shuffle_roll(edit meeting: Meeting, edit rng: random.Rng) {
  for _ in 0..12 {
    (ids, name) = (meeting.members.keys(), confusable[rng.below(confusable.size)])
    other = ids[rng.below(ids.size)]
    if meeting.member_called(name) is some(id) {
      meeting.remove_member(id)
      if rng.chance(0.7) { _ = meeting.add_member(name) }
    } else if meeting.name(other) != "Cy" and rng.chance(0.4) {
      meeting.rename(other, name)
    } else {
      _ = meeting.add_member(name)
    }
  }
}

// Returns the name in the member's panel, which is today's unless they've been removed.
fn found(tab: BrowserTab, typed: Str) -> Text {
  tab.type("Find a member", typed)
  tab.press("enter")
  if tab.is_visible("Name") {
    tab.value("Name")
  } else {
    "{tab.texts(css(".member-panel h2")).join("")}, removed"
  }
}

test "however the roll has changed, rows read differently and a whole name picks its member" {
  set_time_limit(5m)
  var meeting = meeting_of("Cy*"), rng = random.new(each(1..=4))
  meeting.limits.quorum = :members(1)
  shuffle_roll(edit meeting, edit rng)
  open_as_offered(edit meeting, motion)
  shuffle_roll(edit meeting, edit rng)
  (tab, opening) = (open_with(meeting), meeting.as_of(motion))
  tab.click("Find a member")
  everyone = Set.of(opening.members.keys() + meeting.members.keys())
  expect Set.of(rows(tab).map(text => look_of(text))).size == everyone.size

  for name in confusable {
    typed = name.replace("é", "e")
    id = opening.member_called(name) else meeting.member_called(name) else continue
    expect found(tab, typed) == (meeting.members.get(id)?.name else "{name}, removed")

    tab.click("Admit a latecomer")
    pick_latecomer(tab, typed)
    if opening.members.has(id) {
      expect admitted(tab).last() == id
    } else {
      expect tab.has_text(css("dialog .alert"), "weren’t on the roll")
      tab.click("Cancel")
    }

    holder = meeting.member_called(name) else continue
    _ = found(tab, "Cy")
    pick_holder(tab, typed)
    expect saved(tab)?.form(id_of(meeting, "Cy"))?.holder == holder
    tab.click("Remove form")
  }
}

test "two names that look alike in an older save have rows that read differently" {
  tab = open_with(meeting_of(""))
  text = json.encode(meeting_of("Ann Bo")).replace("Ann", "Jo Day").replace("Bo", "Jo  Day")
  set_saved_text(tab, text)
  tab.click("Find a member")
  expect Set.of(rows(tab).map(label => look_of(label))).size == 2
}

test "in any field with nothing typed, Enter picks nobody until an arrow has moved to a name" {
  set_time_limit(3m)
  var meeting = meeting_of("Ann Bo Cy* Di*")
  open_as_offered(edit meeting, motion)
  tab = open_with(meeting)
  field = each("Find a member", "Holder", "Latecomer’s name")
  if field == "Holder" { tab.click(row("Bo")) }
  if field == "Latecomer’s name" { tab.click("Admit a latecomer") }
  panels = tab.count(css(".member-panel"))
  for keys in ["", "space", "backspace b backspace", "b escape control+a backspace"] {
    tab.click(field)
    for key in keys.words() { tab.press(key) }
    tab.press("enter")
    expect saved(tab) == meeting and tab.count(css(".member-panel")) == panels
  }

  for key in ["down", "enter"] { tab.press(key) }
  expect match field {
    "Find a member" => tab.value("Name") == "Ann"
    "Holder" => tab.value("Holder") == "Ann"
    else => admitted(tab) == [id_of(meeting, "Ann")]
  }
}

test "the list shows fifty matches at most, and a whole name finds one that's past those" {
  set_time_limit(2m)
  plots = List.filled_by(60, n => "Plot {n + 1}")
  tab = open_tab("/")
  tab.click("Add members")
  tab.paste(css("textarea"), plots.join("\n"))
  tab.click("Add to the roll")
  tab.type("Find a member", "Plot")
  expect rows(tab) == plots[..50]
  expect found(tab, "Plot 60") == "Plot 60"
}
