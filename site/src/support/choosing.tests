// Helpers that choose feathers in the spread fan, read what the line says of them, and keep more.
import test_tabs { BrowserTab }
import ./looking { run_for, wears_star }
import ./playing { click_each, click_often, go_to, is_pressed, line, press, score }

// What the line says of each feather in the fan, from the oldest. This leaves the fan spread.
pub fn fan_lines(tab: BrowserTab, count: Int) -> List<Text> {
  tab.press("f")
  lines = List.filled_by(count + 1, _ => {
    tab.click("Newer feather")
    line(tab)
  })

  // It has come round to the oldest again.
  expect lines[count] == lines[0] and lines[0].contains("Guineafowl")
  lines[..count]
}

// Spreads the fan and chooses one of the player's feathers, counting from 0 for the oldest.
pub fn choose_own(tab: BrowserTab, index: Int) {
  if is_pressed(tab, "Fan") { tab.press("f") }
  tab.press("f")
  press(tab, "right", times: 6 + index)
}

pub fn press_on_own(tab: BrowserTab, index: Int, name: Str) {
  choose_own(tab, index)
  tab.click(name)
}

// What the line says of each of the player's feathers, from the oldest.
pub fn own_lines(tab: BrowserTab, count: Int) -> List<Text> {
  if is_pressed(tab, "Fan") { tab.press("f") }
  lines = fan_lines(tab, 5 + count)
  tab.press("f")
  lines[5..]
}

// The same, and they have to be the same again after a reload.
pub fn lasting_lines(tab: BrowserTab, count: Int) -> List<Text> {
  lines = own_lines(tab, count)
  tab.reload()
  expect own_lines(tab, count) == lines
  lines
}

pub fn starred(words: Str) -> Text { words.replace("Rework Star", "Starred. Rework Unstar") }

pub const late_jay = "Yours, for the Eurasian jay, at 97%. Rework Star"
pub const starred_jay = "Yours, for the Eurasian jay, at 97%. Starred. Rework Unstar"

pub fn keep_late_jay(tab: BrowserTab) {
  tab.click("Fan")
  click_often(tab, "Newer feather", 3)
  expect line(tab) == "The bird's, for the Eurasian jay, at 100%. Rework"
  click_each(tab, ["Rework", "Medium black bar, moment 25"])
  click_often(tab, "Later", 5)
  tab.click("Keep")
}

// Whether the sixth and last feather is drawn with a star, in the spread fan.
pub fn is_jay_drawn_starred(tab: BrowserTab) -> Bool {
  run_for(tab, 3s)
  is_worn = wears_star(tab, 5, 6, spread: 1)
  tab.set_gpu_drawing(false)
  is_worn
}

// Keeps the bird's jay with hunger from a moment that depends on `turn`. Returns its line.
pub fn keep_hungry_jay(tab: BrowserTab, turn: Int) -> Text {
  choose_own(tab, -3)
  tab.click("Rework")
  go_to(tab, 20 + 15 * turn)
  tab.click("Hungry")
  percent = score(tab).replace(" match", "")
  tab.click("Keep")
  "Yours, for the Eurasian jay, at {percent}. Rework Star"
}
