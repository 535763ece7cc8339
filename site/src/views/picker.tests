// Choosing a member by name, in each of the fields that do it.
import test_tabs { BrowserTab, css }
import ../driver { open_with, pick_latecomer, row, saved }
import ../rules/helpers { id_of, motion, open_as_offered }
import ../rules/sample { sample_meeting }

with test_tabs

fn rows(tab: BrowserTab) -> List<Text> { tab.texts(css("[role=listbox] [role=option]")) }

fn admitted(tab: BrowserTab) -> List<MemberId> {
  saved(tab)?.polls[motion].latecomers.keys() else []
}

// Ann Lee has been renamed since the opening, and Yusuf Demir removed and added again.
fn changed_since_opening() -> Meeting {
  var meeting = sample_meeting()
  for name in ["Joann Lee", "Ann Lee"] { _ = meeting.add_member(name) }
  meeting.limits.quorum = :percent(10)
  open_as_offered(edit meeting, motion)
  meeting.rename(id_of(meeting, "Ann Lee"), "Anne Lee")
  meeting.remove_member(id_of(meeting, "Yusuf Demir"))
  _ = meeting.add_member("Yusuf Demir")
  meeting
}

test "a whole name from the opening admits that member" {
  set_time_limit(2m)
  meeting = changed_since_opening()
  (tab, name) = (open_with(meeting), each("Ann Lee", "Yusuf Demir"))
  tab.click("Admit a latecomer")
  pick_latecomer(tab, name)
  expect admitted(tab) == [id_of(meeting.as_of(motion), name)]
}

test "a member who was removed and added again has two rows that read differently" {
  tab = open_with(changed_since_opening())
  tab.click("Admit a latecomer")
  tab.type("Latecomer’s name", "Yusuf Demir")
  expect rows(tab) == ["Yusuf Demir", "Yusuf Demir (added since the opening)"]
}

test "Enter in an empty field admits nobody, and enters no form" {
  set_time_limit(2m)
  meeting = changed_since_opening()
  tab = open_with(meeting)
  (opener, field) =
    each((Text("Admit a latecomer"), "Latecomer’s name"), (row("Walter Finch"), "Holder"))
  for control in [opener, field] { tab.click(control) }
  tab.press("enter")
  expect saved(tab) == meeting and tab.count(css("dialog .alert")) == 0
}
