import test_tabs { BrowserTab, open_tab }

with test_tabs

fn pace_shown(tab: BrowserTab) -> Text { tab.value("Pace") }

fn is_pressed(tab: BrowserTab, name: Str) -> Bool { tab.attribute(name, "aria-pressed") == "true" }

test "straight after Fast is chosen with the pointer, S feeds more and P pauses" {
  tab = open_tab("/")
  for name in ["Solo", "Grow"] { tab.click(name) }
  expect is_pressed(tab, "Fed") and tab.is_visible("Pause")
  tab.type("Pace", "Fast")
  tab.press("s")
  expect is_pressed(tab, "Feast") and pace_shown(tab) == "fast"
  tab.press("p")
  expect tab.is_visible("Grow")
}

test "Slow can be chosen with the keyboard alone, and F then spreads the fan" {
  tab = open_tab("/")
  for _ in 0..8 { tab.press("tab") }
  expect tab.is_focused("Pace")
  tab.press("up")
  tab.press("f")
  expect is_pressed(tab, "Fan") and pace_shown(tab) == "slow"
}
