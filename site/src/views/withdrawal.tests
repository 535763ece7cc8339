// Which withdrawals reach a question from the floor. The figures were worked out by hand.
import test_tabs { BrowserTab, css, open_tab }
import ../driver {
  open_file, open_poll, outline, polling, row, set_saved_text, show_question, show_result,
}
import ../rules/helpers { as_older_save }
import ../rules/sample { sample_meeting }

with test_tabs

// The page goes on to show the new question.
fn add_question(tab: BrowserTab, title: Str) {
  tab.click("Add a question")
  tab.type("Question", title)
  tab.click("Save")
}

// The page goes on to show the first question.
fn remove_question(tab: BrowserTab, number: Int) {
  show_question(tab, number)
  for control in ["Edit question", "Remove question"] { tab.click(control) }
}

fn standings(tab: BrowserTab) -> List<Text> { tab.texts(css(".agenda-standing")) }

test "a form that's withdrawn from all with no poll stays withdrawn, until it's restored" {
  set_time_limit(4m)
  tab = polling()
  show_question(tab, 3)
  show_result(tab, "Outline")
  tab.click(row("Lena Hart"))
  tab.click("Form withdrawn for all questions")
  tab.click("Dev Raman is in the room")
  for number in [3, 2] {
    show_question(tab, number)
    open_poll(tab)
  }

  match each("at once", "reloaded", "from a file") {
    "reloaded" => tab.reload()
    "from a file" => {
      for control in ["Download a copy", "New", "Blank meeting", "Replace"] { tab.click(control) }
      open_file(tab, tab.downloads()[0].text())
    }
    else => {}
  }

  add_question(tab, "From the floor")
  expect standings(tab)[3..] == ["Quorum met · 14 of 20"]
  expect outline(tab).has(". . Lena Hart Form withdrawn")

  tab.click(row("Lena Hart"))
  tab.click("Form withdrawn for question 4")
  add_question(tab, "Another")
  expect standings(tab)[3..] == ["Quorum met · 15 of 20", "Quorum met · 15 of 20"]
}

test "a withdrawal from one question of three doesn't spread once it's the last with no poll" {
  set_time_limit(2m)
  (tab, older) = (open_tab("/"), as_older_save(sample_meeting()))
  match each("the sample", "an older save", "an older file") {
    "an older save" => set_saved_text(tab, older)
    "an older file" => open_file(tab, older)
    else => {}
  }

  remove_question(tab, 3)
  open_poll(tab)
  add_question(tab, "From the floor")
  expect outline(tab)[3..5] == [". Hugh Lind → Maud Okafor", ". Priya Nair Over the holding limit"]
  expect outline(tab).has(". Yusuf Demir Form withdrawn")
  expect standings(tab)[2..] == ["Quorum met · 15 of 20"]
  tab.reload()
  expect standings(tab)[2..] == ["Quorum met · 15 of 20"] and tab.stored_keys(:local) == ["meeting"]
}

test "unticking and ticking a withdrawal from the last question with no poll makes it outright" {
  set_time_limit(2m)
  tab = open_tab("/")
  remove_question(tab, 3)
  open_poll(tab)
  show_result(tab, "Outline")
  tab.click(row("Hugh Lind"))
  for _ in 0..2 { tab.click("Form withdrawn for question 2") }
  add_question(tab, "From the floor")
  expect outline(tab).has(". Hugh Lind Form withdrawn")
  expect standings(tab)[2..] == ["Quorum met · 15 of 20"]
  show_result(tab, "Voting cards")
  expect tab.texts(css(".voting-card:first-child :is(h3, li > span:first-child)"))
    == ["Maud Okafor", "Own vote", "Tom Bell", "Ines Duarte via Tom Bell", "Priya Nair"]
}

test "a suggested change that restores a form for one question ends its outright withdrawal" {
  set_time_limit(2m)
  tab = open_tab("/")
  tab.click(row("Yusuf Demir"))
  tab.click("Yusuf Demir’s form were restored")
  add_question(tab, "From the floor")
  expect [1, 2, 3, 4].map(number => tab.is_checked("Form withdrawn for question {number}"))
    == [false, true, true, false]
  expect outline(tab).has(". Yusuf Demir → Sofia Petrov")
  expect standings(tab) == [
    "Quorum met · 14 of 20",
    "Quorum met · 15 of 20",
    "No quorum · 12 of 20",
    "Quorum met · 13 of 20",
  ]
}
