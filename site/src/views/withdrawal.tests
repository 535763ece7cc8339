// Which withdrawals reach a question from the floor. The figures were worked out by hand.
import test_tabs { BrowserTab, css, open_tab }
import ../driver {
  open_file, open_poll, outline, polling, row, set_saved_text, show_question, show_result,
}
import ../rules/helpers { as_older_save }
import ../rules/sample { sample_meeting }

with test_tabs

// The page goes on to show the new question.
fn add_question(tab: BrowserTab, title: Str) {
  tab.click("Add a question")
  tab.type("Question", title)
  tab.click("Save")
}

fn standings(tab: BrowserTab) -> List<Text> { tab.texts(css(".agenda-standing")) }

test "a form that's withdrawn from all with no poll stays withdrawn, until it's restored" {
  set_time_limit(4m)
  tab = polling()
  show_question(tab, 3)
  show_result(tab, "Outline")
  tab.click(row("Lena Hart"))
  tab.click("Form withdrawn for all questions")
  tab.click("Dev Raman is in the room")
  for number in [3, 2] {
    show_question(tab, number)
    open_poll(tab)
  }

  match each("at once", "reloaded", "from a file") {
    "reloaded" => tab.reload()
    "from a file" => {
      for control in ["Download a copy", "New", "Blank meeting", "Replace"] { tab.click(control) }
      open_file(tab, tab.downloads()[0].text())
    }
    else => {}
  }

  add_question(tab, "From the floor")
  expect standings(tab)[3..] == ["Quorum met · 14 of 20"]
  expect outline(tab).has(". . Lena Hart Form withdrawn")

  tab.click(row("Lena Hart"))
  tab.click("Form withdrawn for question 4")
  add_question(tab, "Another")
  expect standings(tab)[3..] == ["Quorum met · 15 of 20", "Quorum met · 15 of 20"]
}

test "a withdrawal from one question of three doesn't spread once it's the last with no poll" {
  set_time_limit(2m)
  (tab, older) = (open_tab("/"), as_older_save(sample_meeting()))
  match each("the sample", "an older save", "an older file") {
    "an older save" => set_saved_text(tab, older)
    "an older file" => open_file(tab, older)
    else => {}
  }

  show_question(tab, 3)
  for control in ["Edit question", "Remove question"] { tab.click(control) }
  open_poll(tab)
  add_question(tab, "From the floor")
  expect outline(tab)[3..5] == [". Hugh Lind → Maud Okafor", ". Priya Nair Over the holding limit"]
  expect outline(tab).has(". Yusuf Demir Form withdrawn")
  expect standings(tab)[2..] == ["Quorum met · 15 of 20"]
  tab.reload()
  expect standings(tab)[2..] == ["Quorum met · 15 of 20"] and tab.stored_keys(:local) == ["meeting"]
}
