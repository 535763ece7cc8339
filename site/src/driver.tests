// Steps and questions that the page tests share.
import json
import test_tabs { BrowserTab, css, open_tab }
import ./rules/meeting { Meeting }

const save_key = "meeting"

pub fn open_with(meeting: Meeting) -> BrowserTab {
  tab = open_tab("/")
  save_elsewhere(tab, meeting)
  tab.reload()
  tab
}

pub fn open_file(tab: BrowserTab, text: Str) {
  tab.add_file("meeting.json", "application/json", text.bytes)
  tab.type(css("input[type=file]"), "meeting.json")
}

pub fn saved(tab: BrowserTab) -> Meeting? { json.try_decode<Meeting>(try saved_text(tab)) }

pub fn saved_text(tab: BrowserTab) -> Text? { tab.stored(:local, save_key) }

// Another tab saves this meeting. A tab that the browser has frozen doesn't hear of it.
pub fn save_elsewhere(tab: BrowserTab, meeting: Meeting, is_heard: Bool = true) {
  tab.store(:local, save_key, json.encode(meeting), is_heard: is_heard)
}

// This is for a save that today's page wouldn't write, such as an older or a damaged one.
pub fn set_saved_text(tab: BrowserTab, text: Str?) { tab.store(:local, save_key, text) }

pub fn pick_holder(tab: BrowserTab, typed: Str) {
  tab.type("Holder", typed)
  tab.press("enter")
}

pub fn show_question(tab: BrowserTab, number: Int) {
  tab.click(css(".agenda-number", text: "{number}"))
}

pub fn row(name: Str) -> Text { css(".member .name", text: name) }

// The outline's rows, each with a dot for every level that it's nested.
pub fn outline(tab: BrowserTab) -> List<Text> {
  tab.texts(css(".member")).map(text => {
    name = tab.texts(css(".member .name")).first_where(name => text.starts_with(name)) else ""
    level =
      tab.attribute(css("[role=treeitem]:has([aria-label='{name} is in the room'])"), "aria-level")
    ". ".repeat((level?.to_int() else 1) - 1) + text
  })
}

pub fn turnout(tab: BrowserTab) -> Text { tab.texts(css(".legend li")).join(", ") }

pub fn show_result(tab: BrowserTab, name: Str) {
  tab.click(css(".results [role=tab]", showing: name))
}

// With no share, the poll is opened as it's offered.
pub fn open_poll(tab: BrowserTab, share: Str? = none) {
  tab.click("Open the poll")
  if share is some(needed) {
    tab.type("Share of the deciding votes that it needs", needed)
  }

  tab.click("Open with this rule")
}

// Returns a tab that has just opened the poll on the sample's question 1, and shows its returns.
pub fn polling(share: Str? = none) -> BrowserTab {
  tab = open_tab("/")
  open_poll(tab, share: share)
  tab
}

// The counts are for For and Against. A refused return leaves its dialog open.
pub fn enter_card(tab: BrowserTab, holder: Str, in_favor: Str, against: Str) {
  tab.click("Enter {holder}’s card")
  tab.type("Free votes for For", in_favor)
  tab.type("Free votes for Against", against)
  tab.click("Record the return")
}

pub fn enter_six_returns(tab: BrowserTab) {
  enter_card(tab, "Maud Okafor", "1", "1")
  for holder in ["Dev Raman", "Jonah Pike", "Alice Thorne"] {
    tab.click("All For on {holder}’s card")
  }

  for holder in ["Sofia Petrov", "Rosa Quill"] { tab.click("All Against on {holder}’s card") }
}

// A refused admission leaves its dialog open.
pub fn admit(tab: BrowserTab, name: Str) {
  tab.click("Admit a latecomer")
  pick_latecomer(tab, name)
}

pub fn pick_latecomer(tab: BrowserTab, name: Str) {
  tab.type("Latecomer’s name", name)
  tab.press("enter")
}

pub fn totals(tab: BrowserTab) -> Text { tab.texts(css(".totals li")).join(", ") }
