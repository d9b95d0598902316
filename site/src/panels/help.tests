import test_tabs { css }
import ../support/playing { click_each }

with test_tabs

test "the help opens and closes" {
  tab = test_tabs.open_tab("/")
  tab.click("How it works")
  expect tab.is_visible("A flat feather is made inside a tube")
  expect ["Rework.", "Star.", "Keys for starring and reworking"].all(words => tab.is_visible(words))
  tab.click("Close")
  expect not tab.is_visible("A flat feather is made inside a tube")
}

test "the help lists the keys for a growing feather, and then those for finished ones" {
  tab = test_tabs.open_tab("/")
  click_each(tab, ["How it works", "Keys", "Keys for starring and reworking"])
  lists = ["first", "last"].map(it => tab.texts(css("details:{it}-of-type dt")))
  expect lists.map(it => (it.size, it[0], it[it.size - 1]))
    == [(16, "Next pulse", "Spread the fan"), (18, "Older feather in the spread fan", "Keep")]
}
