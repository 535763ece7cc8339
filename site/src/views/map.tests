import test_tabs { css, open_tab }
import ../driver { show_question, show_result }

with test_tabs

expect shortened("Zoë Åberg-Lindqvist", 10) == "Zoë Åberg…"

test "the map has a thread for each vote, and the votes that each person casts" {
  tab = open_tab("/")
  show_result(tab, "Map")
  expect tab.texts(css(".box.present text")) == [
    "Maud Okafor", "4", "Dev Raman", "3", "Sofia Petrov", "1", "Rosa Quill", "1", "Jonah Pike", "2",
    "Alice Thorne", "2",
  ]
  expect [0, 1, 2, 3].map(color => tab.count(css(".thread.tone-by_proxy.color-{color}")))
    == [3, 3, 1, 1]
  expect tab.count(css(".thread.tone-unused")) == 7
  expect tab.texts(css(".dead-end"))
    == ["✕ Absent with no form", "✕ Form withdrawn", "✕ Goes in a circle"]

  show_question(tab, 3)
  expect tab.count(css(".thread.tone-unused")) == 8
}

test "a click on a member picks out the threads that go through them" {
  tab = open_tab("/")
  show_result(tab, "Map")
  tab.click("Otto Marsh: By proxy")
  expect tab.value("Name") == "Otto Marsh" and tab.count(css(".thread:not(.dimmed)")) == 2
  tab.hover("Maud Okafor: In person")
  expect tab.count(css(".thread:not(.dimmed)")) == 5
}
