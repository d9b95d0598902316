// Helpers that open the page, use its controls and read its words.
import test_tabs { BrowserTab, css, open_blank_tab, wait }

// The window is small, since that's quicker to draw.
pub fn open_plate(has_touch_screen: Bool = false) -> BrowserTab {
  tab = open_blank_tab()
  tab.add_gpu()
  if has_touch_screen { tab.add_touch_screen() }
  tab.resize(1100, 620)
  tab.set_frame_rate(10)
  tab.visit("/")
  wait(250ms)
  tab
}

// A page that draws only when it's asked to.
pub fn open_quietly(has_touch_screen: Bool = false) -> BrowserTab {
  tab = open_plate(has_touch_screen: has_touch_screen)
  tab.set_gpu_drawing(false)
  tab
}

pub fn click_each(tab: BrowserTab, names: [Str]) {
  for name in names { tab.click(name) }
}

pub fn click_often(tab: BrowserTab, name: Str, times: Int) {
  for _ in 0..times { tab.click(name) }
}

// `keys` has a space between each key and the next.
pub fn press(tab: BrowserTab, keys: Str, times: Int = 1) {
  for _ in 0..times {
    for key in keys.words() { tab.press(key) }
  }
}

// Moves a rework's slider. Moments are numbered from 1, as on the page.
pub fn go_to(tab: BrowserTab, moment: Int) { tab.type("Moment shown", "{moment}") }

// Waits for a player's feather to finish. That's long enough for a whole one at the Fast pace.
pub fn wait_until_finished(tab: BrowserTab) {
  expect test_tabs.becomes_true(20s, () => tab.is_visible("Try again"))
}

// Lets a player's feather finish, reworks it, and returns what the line calls each of its moves.
pub fn finished_moves(tab: BrowserTab) -> List<Text> {
  tab.click("Fast")
  wait_until_finished(tab)
  tab.click("Rework")
  count = tab.count(css(".marker"))
  expect only_text(tab, ".moves") == count.with_noun("move", "moves")
  List.filled_by(count, _ => {
    tab.press("n")
    line(tab)
  })
}

pub fn is_pressed(tab: BrowserTab, name: Str) -> Bool {
  tab.attribute(name, "aria-pressed") == "true"
}

// The button that's pressed in a group, such as Mode or Pace.
pub fn choice_in(tab: BrowserTab, group: Str) -> Text {
  only_text(tab, `[aria-label="` + group + `"] [aria-pressed="true"]`)
}

pub fn score(tab: BrowserTab) -> Text { only_text(tab, ".score") }

// The line under the ring.
pub fn line(tab: BrowserTab) -> Text { only_text(tab, ".narration") }

fn only_text(tab: BrowserTab, selector: Str) -> Text {
  found = tab.texts(css(selector))
  expect found.size == 1
  found[0]
}
