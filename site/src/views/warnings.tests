import json
import test_tabs { BrowserTab, css, open_blank_tab, open_tab, wait }
import time
import ../driver { open_file, open_with, pick_holder, row, save_elsewhere, set_saved_text }
import ../rules/helpers { meeting_of }
import ../rules/model { crowd, society }

with test_tabs

test "a save with two names that look alike still opens, and says so until one is renamed" {
  tab = open_tab("/")
  saved = json.encode(meeting_of("Ann Bo")).replace("Ann", "Jo Day").replace("Bo", "Jo  Day")
  set_saved_text(tab, saved)
  tab.reload()
  expect tab.has_text(css("main .alert"), "Jo Day and Jo Day are both on the roll.")
  tab.click(css("main .alert button:first-child"))
  tab.type("Name", "JO DAY")
  tab.press("enter")
  expect tab.is_visible("There’s already a member called Jo Day.")
  tab.type("Name", "Jo Day Jr")
  tab.press("enter")
  expect tab.count(css("main .alert")) == 0
}

test "a save that can't be read can be downloaded, whatever is done next, until it's discarded" {
  set_time_limit(2m)
  damaged = json.encode(meeting_of("Ann Bo")).replace("Bo", "Ann")
  tab = open_tab("/")
  set_saved_text(tab, damaged)
  tab.reload()
  if each(true, false) { tab.click("Votes held: one more") }
  if each(true, false) { tab.reload() }
  tab.click("Download it")
  expect tab.downloads().map(file => file.text()) == [damaged]

  tab.click("Discard it")
  tab.click("Discard")
  expect tab.count(css("main .alert")) == 0
  tab.reload()
  expect tab.count(css("main .alert")) == 0
}

fn warned_of(tab: BrowserTab) -> List<Text> { tab.texts(css("main .alert .member-link")) }

// A test's clock starts on the morning of March 1, 2027.
test "a form that's dated after today keeps its date, and a warning names its member" {
  tab = open_tab("/")
  tab.click(row("Tom Bell"))
  tab.type("Day signed", "2027-12-02")
  tab.focus("Name")
  expect tab.texts(css(".ending strong")) == ["Over the holding limit."]
  expect tab.texts(css("main .alert li")) == ["Tom Bell (Dec 2, 2027)"]

  tab.click("Download a copy")
  other = open_tab("/", browser: "other")
  open_file(other, tab.downloads()[0].text())
  expect warned_of(other) == ["Tom Bell"]

  tab.type("Day signed", "2027-03-01")
  tab.focus("Name")
  expect tab.count(css("main .alert")) == 0
}

fn wait_until(moment: Str) {
  wait((time.parse(moment) else panic("not a moment")) - Clock.now())
}

// The crowd's forms are of March 1 to 4, and some are withdrawn, overridden or not a voter's.
test "the warning names everyone whose form is dated after today, until their day comes" {
  set_time_limit(3m)
  people = crowd(each(1, 2), 20)
  tab = open_with(society(people, 2, 2))
  for days_gone in 0..=3 {
    if days_gone > 0 { wait_until("2027-03-0{days_gone + 1}T00:00:01Z") }
    var expected = List<Text>()
    for at, person in people {
      if person.holder is some(holder) and holder != at and person.day > days_gone {
        expected.push("Member {at}")
      }
    }

    expect warned_of(tab) == expected
  }
}

test "the warning doesn't depend on how the form came in" {
  set_time_limit(2m)
  tab = open_with(meeting_of("Ann>Bo Bo Cy"))
  tab.click(row("Ann"))
  pick_holder(tab, "Cy")
  tab.type("The new form was signed on", "2027-03-02")
  tab.click("It’s a new form")
  expect warned_of(tab) == ["Ann"]

  tab.click("Add members")
  tab.type(css("textarea"), "Bo\n  Di")
  tab.type("The nested members signed on", "9999-12-31")
  tab.click("Add to the roll")
  expect warned_of(tab) == ["Ann", "Di"]

  save_elsewhere(tab, meeting_of("Ann>Cy Bo>Cy Cy"))
  expect warned_of(tab) == ["Bo"]
}

test "today is the day where the scrutineer is" {
  tab = open_blank_tab()
  tab.set_time_zone("Asia/Tokyo")
  tab.visit("/")
  save_elsewhere(tab, meeting_of("Ann>Cy Bo>Cy Cy"))
  wait_until("2027-03-01T14:59:59Z")
  expect warned_of(tab) == ["Bo"]
  wait(2s)
  expect warned_of(tab) == []
}

test "a saved meeting that's damaged is reported, and isn't passed off as the sample" {
  tab = open_tab("/")
  expect tab.count(css("main .alert")) == 0
  set_saved_text(tab, `{"title":"Chess Club"}`)
  tab.reload()
  expect tab.has_text(css("main .alert"), "can’t be read")
}
