import test_tabs { BrowserTab, css, open_tab }
import ../rules/helpers { meeting_of, polled_sample }
import ../driver { admit, open_poll, open_with, row, show_question, show_result }

with test_tabs

expect shortened("Zoë Åberg-Lindqvist", 10) == "Zoë Åberg…"

test "the map has a thread for each vote, and the votes that each person casts" {
  tab = open_tab("/")
  show_result(tab, "Map")
  expect tab.texts(css(".box.present text")) == [
    "Maud Okafor", "4", "Dev Raman", "3", "Sofia Petrov", "1", "Rosa Quill", "1", "Jonah Pike", "2",
    "Alice Thorne", "2",
  ]
  expect [0, 1, 2, 3].map(color => tab.count(css(".thread.tone-by_proxy.color-{color}")))
    == [3, 3, 1, 1]
  expect tab.count(css(".thread.tone-unused")) == 7
  expect tab.texts(css(".dead-end"))
    == ["✕ Absent with no form", "✕ Form withdrawn", "✕ Goes in a circle"]

  show_question(tab, 3)
  expect tab.count(css(".thread.tone-unused")) == 8
}

test "a click on a member picks out the threads that go through them" {
  tab = open_tab("/")
  show_result(tab, "Map")
  tab.click("Otto Marsh: By proxy")
  expect tab.value("Name") == "Otto Marsh" and tab.count(css(".thread:not(.dimmed)")) == 2
  tab.hover("Maud Okafor: In person")
  expect tab.count(css(".thread:not(.dimmed)")) == 5
}

test "a thread runs from its owner's box into its own lane of the holder's" {
  tab = open_with(meeting_of("Ann>Cy Bo>Cy Cy*"))
  show_result(tab, "Map")
  corners = ["Ann", "Bo", "Cy"].map(name => {
    box = css("[aria-label^='{name}:'] rect")
    ["x", "y", "height"].map(side => tab.attribute(box, side) else "").join(" ")
  })

  expect corners == ["14 40 28", "14 80 28", "546 59 30"]
  expect tab.attribute(css(".thread:nth-of-type(2)"), "d") == "M134 54 C340 54 340 74 546 74 h120"
  expect tab.attribute(css(".thread:nth-of-type(3)"), "d") == "M134 94 C340 94 340 80 546 80 h120"
}

test "the map marks each latecomer, and has no thread for their own vote" {
  tab = open_with(polled_sample(latecomers: ["Tom Bell", "Yusuf Demir", "Walter Finch"]))
  show_result(tab, "Map")
  expect tab.texts(css(".box:has(.came-late) text:not(.came-late)")).sorted()
    == ["Tom Bell", "Walter Finch", "Yusuf Demir"]
  expect tab.count(css(".box[aria-label$='Came late']")) == 3 and tab.count(css(".thread")) == 18
  expect tab.texts(css(".box[aria-label^=Maud] .cast")) == ["3"]
  expect tab.texts(css(".dead-end")).sorted() == ["✕ Absent at the opening", "✕ Goes in a circle"]
}

fn walters_box(tab: BrowserTab) -> List<Text> { tab.texts(css(".box[aria-label^=Walter] text")) }

test "a long name is cut shorter to make room for a count of votes, or for the mark of a latecomer" {
  set_time_limit(2m)
  tab = open_tab("/")
  tab.click(row("Walter Finch"))
  tab.type("Name", "Walter Featherstonehaugh")
  tab.press("enter")
  show_result(tab, "Map")
  expect walters_box(tab) == ["Walter Feather…"]
  show_question(tab, 2)
  expect walters_box(tab) == ["Walter Feath…", "2"]

  show_question(tab, 1)
  open_poll(tab)
  admit(tab, "Walter Featherstonehaugh")
  show_result(tab, "Map")
  expect walters_box(tab) == ["Walter Feat…", "late"]
}
