import json
import test_tabs { BrowserTab, css, open_tab }
import ../driver { open_file, row }
import ../rules/helpers { meeting_of }

with test_tabs

test "a save with two names that look alike still opens, and says so until one is renamed" {
  tab = open_tab("/")
  saved = json.encode(meeting_of("Ann Bo")).replace("Ann", "Jo Day").replace("Bo", "Jo  Day")
  tab.store(:local, "meeting", saved)
  tab.reload()
  expect tab.has_text(css("main .alert"), "Jo Day and Jo Day are both on the roll.")
  tab.click(css("main .alert button:first-child"))
  tab.type("Name", "JO DAY")
  tab.press("enter")
  expect tab.is_visible("There’s already a member called Jo Day.")
  tab.type("Name", "Jo Day Jr")
  tab.press("enter")
  expect tab.count(css("main .alert")) == 0
}

test "a save that can't be read can be downloaded, whatever is done next, until it's discarded" {
  set_time_limit(2m)
  damaged = json.encode(meeting_of("Ann Bo")).replace("Bo", "Ann")
  tab = open_tab("/")
  tab.store(:local, "meeting", damaged)
  tab.reload()
  if each(true, false) { tab.click("Votes held: one more") }
  if each(true, false) { tab.reload() }
  tab.click("Download it")
  expect tab.downloads().map(file => file.text()) == [damaged]

  tab.click("Discard it")
  tab.click("Discard")
  expect tab.count(css("main .alert")) == 0
  tab.reload()
  expect tab.count(css("main .alert")) == 0
}

fn warned_of(tab: BrowserTab) -> List<Text> { tab.texts(css("main .alert .member-link")) }

// A test's clock starts on the morning of March 1, 2027.
test "a form that's dated after today keeps its date, and a warning names its member" {
  tab = open_tab("/")
  tab.click(row("Tom Bell"))
  tab.type("Day signed", "2027-12-02")
  tab.focus("Name")
  expect tab.texts(css(".ending strong")) == ["Over the holding limit."]
  expect tab.texts(css("main .alert li")) == ["Tom Bell (Dec 2, 2027)"]

  tab.click("Download a copy")
  other = open_tab("/", browser: "other")
  open_file(other, tab.downloads()[0].text())
  expect warned_of(other) == ["Tom Bell"]

  tab.type("Day signed", "2027-03-01")
  tab.focus("Name")
  expect tab.count(css("main .alert")) == 0
}
