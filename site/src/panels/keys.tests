import test_tabs { BrowserTab, role }
import ../support/choosing { fan_lines, is_jay_drawn_starred, late_jay, starred_jay }
import ../support/looking { run_for, seen_on_ring }
import ../support/playing {
  click_each, go_to, is_pressed, line, open_plate, open_quietly, press, score,
}

with test_tabs

fn tab_to(tab: BrowserTab, name: Str) {
  for _ in 0..60 {
    if tab.is_focused(role(:button, name)) { return }
    tab.press("tab")
  }

  panic("Tab never reaches {name}.")
}

fn reach_and_press(tab: BrowserTab, name: Str, times: Int = 1) {
  tab_to(tab, name)
  press(tab, "enter", times: times)
}

test "the jay is given a hungry spell and kept, with the keyboard alone" {
  set_time_limit(8m)
  tab = open_quietly()
  reach_and_press(tab, "Fan")
  reach_and_press(tab, "Newer feather", times: 3)
  reach_and_press(tab, "Rework")
  expect tab.is_focused("Moment shown")
  press(tab, "pagedown", times: 10)
  reach_and_press(tab, "Hungry")
  expect line(tab) == "Hungry, moment 101" and score(tab) == "34% match"
  press(tab, "down", times: 5)
  reach_and_press(tab, "Fed")
  expect line(tab) == "Fed, moment 106" and score(tab) == "93% match"
  press(tab, "z")
  expect score(tab) == "34% match" and tab.is_focused("Fed")
  press(tab, "enter k k")
  lines = fan_lines(tab, 6)
  expect lines[2] == "The bird's, for the Eurasian jay, at 100%. Rework"
  expect lines[5] == "Yours, for the Eurasian jay, at 93%. Rework Star"

  // Time stands still while the fan is spread, so the new feather takes its place there at once.
  test_tabs.wait(200ms)
  press(tab, "f")
  expect line(tab).starts_with("The feather has joined the fan.")
}

test "each key does what its button does, and the keys outlast a button that's disabled" {
  set_time_limit(8m)
  tab = open_quietly()
  press(tab, "o n k f left left left right")
  expect line(tab) == "The bird's, for the Great argus, at 100%. Rework"
  press(tab, "o n n n n b")
  expect line(tab) == "Medium gold eye, moment 49"
  press(tab, "shift+down shift+down shift+up")
  expect line(tab) == "Medium gold eye, moment 50"

  // A key's turn is taken back by the opposite button.
  for (key, name) in [("shift+left", "Turn clockwise"), ("shift+right", "Turn counterclockwise")] {
    press(tab, key)
    tab.click(name)
  }

  press(tab, "shift+up")
  expect tab.is_disabled("Keep")
  tab.press_in("Remove", "enter")
  expect tab.is_disabled("Remove")
  press(tab, "n d v up pageup")
  expect tab.is_visible("7 moves") and not tab.is_checked("Misses")
  expect tab.value("Moment shown") == "74"

  // A trace is of the reworked feather, and moves without changing the moment until it's pressed.
  press(tab, "t down down")
  expect line(tab).ends_with("at moment 76.") and tab.value("Moment shown") == "74"
  press(tab, "x a r p .")
  expect line(tab) == "Fed, moment 76"
  press(tab, "k o")
  expect tab.is_visible("8 moves") and tab.is_checked("Misses") and tab.is_disabled("Undo")
}

test "the late jay is kept, starred and unstarred, with the keyboard alone" {
  set_time_limit(8m)
  (tab, uses_shortcut) = (open_quietly(), each(false, true))
  press(tab, "f right right right g")
  expect line(tab) == "The bird's, for the Eurasian jay, at 100%. Rework"
  press(tab, "o n n " + "shift+down ".repeat(5) + "k g f left")
  for (name, before, after) in [
    ("Star", late_jay, starred_jay),
    ("Unstar", starred_jay, late_jay),
  ] {
    expect line(tab) == before
    if uses_shortcut { press(tab, "g") } else { reach_and_press(tab, name) }
    expect line(tab) == after and is_jay_drawn_starred(tab) == (name == "Star")
    expect uses_shortcut or tab.is_focused(if name == "Star" { "Unstar" } else { "Star" })

    // The keys outlast the button, which the bird's feathers don't have.
    press(tab, "left right")
    expect line(tab) == after
    tab.reload()
    press(tab, "f left")
  }

  expect line(tab) == late_jay
}

test "Page Down stops at the last moment, where each A adds a feeding until there's none less" {
  set_time_limit(8m)
  tab = open_quietly()
  press(tab, "f right right right o")
  go_to(tab, 325)
  press(tab, "pagedown")
  expect tab.value("Moment shown") == "330" and tab.is_disabled("Next moment")
  press(tab, "a a a")
  expect tab.is_visible("15 moves") and line(tab) == "Hungry, moment 330"
  expect score(tab) == "100% match" and tab.is_disabled("Later") and tab.is_enabled("Keep")
}

test "Q, W and E go round from the last choice to the first" {
  tab = test_tabs.open_tab("/")
  click_each(tab, ["Brush", "Large", "White"])
  press(tab, "q w e")
  expect ["Wash", "Small", "Black"].all(name => is_pressed(tab, name))
}

test "the keys choose a pulse, aim it and paint it" {
  set_time_limit(8m)
  tab = open_plate()
  press(tab, "p q e e e e right right x a")
  expect ["Brush", "Red", "Fed"].all(name => is_pressed(tab, name))
  run_for(tab, 300ms)
  expect seen_on_ring(tab, 52, 0.912) == :pigment(:red)
}
