import test_tabs { BrowserTab, css, open_tab }
import ./keys { Key }
import ../support/playing { choice_in, click_each, is_pressed, open_quietly, press }

with test_tabs

test "straight after Fast is chosen with the pointer, S feeds more and P pauses" {
  tab = open_tab("/")
  click_each(tab, ["Solo", "Grow"])
  expect is_pressed(tab, "Fed") and tab.is_visible("Pause")
  tab.click("Fast")
  tab.press("s")
  expect is_pressed(tab, "Feast") and choice_in(tab, "Pace") == "Fast"
  tab.press("p")
  expect tab.is_visible("Grow")
}

test "Slow can be chosen with the keyboard alone, and F then spreads the fan" {
  tab = open_tab("/")
  press(tab, "tab", times: 8)
  expect tab.is_focused("Slow")
  tab.press(each("enter", "space"))
  tab.press("f")
  expect is_pressed(tab, "Fan") and choice_in(tab, "Pace") == "Slow"
}

test "no control keeps a shortcut for itself, wherever Tab puts the focus" {
  set_time_limit(2m)
  tab = open_tab("/")
  tab.click("Solo")
  tab.focus("Watch")
  for _ in 0..tab.count(css("a, button, input, select, textarea, [tabindex]")) {
    for (key, name) in [("s", "Feast"), ("a", "Fed"), ("f", "Fan")] {
      tab.press(key)
      expect is_pressed(tab, name) and choice_in(tab, "Pace") == "Steady"
    }

    press(tab, "f tab")
  }
}

// Presses the shortcuts for a growing feather, in an order in which each has something to show, and
// notes what the page shows after each, apart from which pace is on.
fn after_each_shortcut(tab: BrowserTab) -> List<Text> {
  order = ". t up left down right t t r q w e m right x a s p f".words().list()
  expect Key.all.all(it => it.topic == :finished or order.has(it.keys))
  pace = choice_in(tab, "Pace")
  order.map(key => {
    tab.press(key)
    expect choice_in(tab, "Pace") == pace
    tab.screen().replace("[{pace}, on]", "[{pace}]")
  })
}

test "every shortcut does just the same once a pace has been chosen, and none changes it" {
  set_time_limit(8m)
  tab = open_quietly()
  usual = after_each_shortcut(tab)
  for pace in Pace.all {
    tab.reload()
    test_tabs.wait(250ms)
    tab.click(pace.label)
    expect choice_in(tab, "Pace") == pace.label and after_each_shortcut(tab) == usual
  }
}
