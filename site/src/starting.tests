// When the ring starts to grow in Solo.
import test_tabs { BrowserTab }
import ./support/looking { point_at_ring, touch_ring }
import ./support/playing { click_each, click_often, line, open_quietly, score }

with test_tabs

fn begins(tab: BrowserTab) -> Bool {
  test_tabs.wait(1s)
  score(tab) != "not yet begun"
}

test "the hawk starts at the second touch, even if the first was a long stroke" {
  set_time_limit(8m)
  tab = open_quietly()
  click_often(tab, "Next target", 5)
  click_each(tab, ["Solo", "Brush"])
  point_at_ring(tab, 20)
  tab.pointer_down()
  for place in 21..25 { point_at_ring(tab, place) }
  tab.pointer_up()
  expect not begins(tab)
  tab.click("Wash")
  touch_ring(tab, 60)
  expect begins(tab)

  click_each(tab, ["Start over", "Brush"])
  for is_second in [false, true] {
    touch_ring(tab, 20)
    expect begins(tab) == is_second
  }
}

test "a ring that's paused as soon as it has started stays paused when it's painted" {
  set_time_limit(8m)
  tab = open_quietly()
  click_each(tab, ["Solo", "Slow"])
  if each(true, false) { touch_ring(tab, 20) } else { tab.click("Grow") }
  tab.click("Pause")
  expect line(tab) == "Paused. You can still paint the ring."
  touch_ring(tab, 60)
  expect not begins(tab)
  tab.click("Grow")
  expect begins(tab)
}

test "a hawk that's rewound to its tip waits for two pulses again" {
  set_time_limit(8m)
  tab = open_quietly()
  click_often(tab, "Next target", 5)
  click_each(tab, ["Solo", "Wash"])
  for place in [20, 60] { touch_ring(tab, place) }
  expect begins(tab)
  tab.click("Rewind")
  expect not begins(tab) and line(tab) == "Touch the ring to begin. A wash makes a good start."
  touch_ring(tab, 20)
  expect not begins(tab) and line(tab) == "Paused. You can still paint the ring."
  touch_ring(tab, 60)
  expect begins(tab)
}
