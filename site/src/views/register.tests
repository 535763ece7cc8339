import test_tabs { css, open_tab, wait }
import ../driver { show_result }

with test_tabs

test "the table sets a member's questions side by side" {
  tab = open_tab("/")
  show_result(tab, "All questions")
  expect tab.count(css(".register .member-link")) == 21
  tab.type("Search the members", "priya")
  wait(1s)
  expect tab.texts(css(".register .outcome"))
    == ["Over the holding limit", "→ Maud Okafor", "Over the holding limit"]
  expect tab.texts(css(".register .choice")) == ["Alice Thorne"]
  expect tab.texts(css(".register tbody td:last-child")) == ["2"]

  // Rosa has no vote, so she leaves none unused.
  tab.type("Search the members", "rosa")
  wait(1s)
  expect tab.texts(css(".register tbody td:last-child")) == ["0"]
}
