import test_tabs { css, open_tab }
import ../helpers { open_with }
import ../rules/example { example_form }

with test_tabs

test "the table has each payer's share of each settled bill" {
  tab = open_with(example_form(), "/situations?show=bills")
  expect tab.texts(css("thead th"))
    == ["What", "Ana", "Ben", "Cleo", "Dev", "A guest", "Whole bill"]
  expect tab.texts(css("tbody tr:has(small)"))[0].contains("Insurance premium")
  cells = tab.texts(css("tbody tr:has(small) > *"))
  expect cells[1..7] == ["$495.71", "$371.79", "$371.79", "$247.86", "–", "$1,487.15"]
  expect cells[15..21] == ["–", "$58.37", "–", "–", "–", "$58.37"]
}

test "a blank form has no settled bills" {
  tab = open_tab("/situations")
  tab.click("Settled bills")
  expect tab.is_visible("No bill is settled yet.")
}
