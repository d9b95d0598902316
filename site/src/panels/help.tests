import test_tabs

with test_tabs

test "the help opens and closes" {
  tab = test_tabs.open_tab("/")
  tab.click("How it works")
  expect tab.is_visible("A flat feather is made inside a tube")
  expect ["Rework.", "Star.", "Keys for starring and reworking"].all(words => tab.is_visible(words))
  tab.click("Close")
  expect not tab.is_visible("A flat feather is made inside a tube")
}
