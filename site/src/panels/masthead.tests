import test_tabs { BrowserTab, css, open_tab }
import ../looking { open_plate }
import ./keys { Key }

with test_tabs

fn pace_shown(tab: BrowserTab) -> List<Text> {
  tab.texts(css(`[aria-label="Pace"] [aria-pressed="true"]`))
}

fn is_pressed(tab: BrowserTab, name: Str) -> Bool { tab.attribute(name, "aria-pressed") == "true" }

test "straight after Fast is chosen with the pointer, S feeds more and P pauses" {
  tab = open_tab("/")
  for name in ["Solo", "Grow"] { tab.click(name) }
  expect is_pressed(tab, "Fed") and tab.is_visible("Pause")
  tab.click("Fast")
  tab.press("s")
  expect is_pressed(tab, "Feast") and pace_shown(tab) == ["Fast"]
  tab.press("p")
  expect tab.is_visible("Grow")
}

test "Slow can be chosen with the keyboard alone, and F then spreads the fan" {
  tab = open_tab("/")
  for _ in 0..8 { tab.press("tab") }
  expect tab.is_focused("Slow")
  tab.press(each("enter", "space"))
  tab.press("f")
  expect is_pressed(tab, "Fan") and pace_shown(tab) == ["Slow"]
}

test "no control keeps a shortcut for itself, wherever Tab puts the focus" {
  set_time_limit(2m)
  tab = open_tab("/")
  tab.click("Solo")
  tab.focus("Watch")
  for _ in 0..tab.count(css("a, button, input, select, textarea, [tabindex]")) {
    for (key, name) in [("s", "Feast"), ("a", "Fed"), ("f", "Fan")] {
      tab.press(key)
      expect is_pressed(tab, name) and pace_shown(tab) == ["Steady"]
    }

    for key in ["f", "tab"] { tab.press(key) }
  }
}

// Presses the shortcuts in an order in which each has something to show, and notes what the page
// shows after each, apart from which pace is on.
fn after_each_shortcut(tab: BrowserTab) -> List<Text> {
  order = ". t up left down right t t r q w e m right x a s p f".words().list()
  expect Key.all.all(it => order.has(it.keys))
  pace = pace_shown(tab)
  order.map(key => {
    tab.press(key)
    expect pace_shown(tab) == pace
    tab.screen().replace("[{pace[0]}, on]", "[{pace[0]}]")
  })
}

test "every shortcut does just the same once a pace has been chosen, and none changes it" {
  set_time_limit(8m)
  tab = open_plate()
  tab.set_gpu_drawing(false)
  usual = after_each_shortcut(tab)
  for pace in Pace.all {
    tab.reload()
    test_tabs.wait(250ms)
    tab.click(pace.label)
    expect pace_shown(tab) == [pace.label] and after_each_shortcut(tab) == usual
  }
}
