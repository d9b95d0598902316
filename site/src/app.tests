// The picture, and a first sitting at the ring.
import test_tabs { css }
import ./support/looking {
  brightness_at, is_dotted_at, point_at_ring, run_for, seen_at, seen_on_ring, touch_ring,
}
import ./support/playing {
  click_each, click_often, line, open_plate, open_quietly, score, wait_until_finished,
}

with test_tabs

test "the target is a peacock's feather, with an eye above a narrow stem" {
  set_time_limit(8m)
  tab = open_plate()
  across_eye = [1353.0, 1378.0, 1400.0].map(x => seen_at(tab, x, 228.0))
  expect across_eye == [:pigment(:black), :pigment(:blue), :pigment(:rust)]
  expect seen_at(tab, 1400.0, 325.0) == :pigment(:green)
  expect seen_at(tab, 1280.0, 500.0) == :paper
}

test "the feather grows down from its tip, in the tube and unrolled beside it" {
  set_time_limit(8m)
  tab = open_plate()
  expect [880.0, 1105.0].all(x => seen_at(tab, x, 120.0) == :pigment(:green))
  expect [880.0, 1105.0].all(x => seen_at(tab, x, 325.0) is not :pigment(_))
  run_for(tab, 7s)
  expect [880.0, 1105.0].all(x => seen_at(tab, x, 325.0) == :pigment(:green))
}

test "the ring has a shaft, colored cells, ridges and a store of pigment" {
  set_time_limit(8m)
  tab = open_plate()
  expect seen_at(tab, 420.0, 410.0) == :pigment(:white)
  expect [52, 61, 70, 90].map(place => seen_on_ring(tab, place, 0.912))
    == [:pigment(:black), :pigment(:blue), :pigment(:rust), :pigment(:green)]
  expect [8, 9, 10].any(place => seen_on_ring(tab, place, 0.78) == :pigment(:green))
  expect [415.0, 420.0, 425.0].any(x => brightness_at(tab, x, 545.0) > 180)
}

test "a finished feather unrolls from its tube and joins the fan" {
  set_time_limit(8m)
  tab = open_plate()
  expect [100.0, 115.0].any(y => seen_at(tab, 435.0, y) == :pigment(:blue))
  expect seen_at(tab, 790.0, 300.0) == :paper
  run_for(tab, 26600ms)
  expect seen_at(tab, 790.0, 300.0) == :pigment(:green)
  expect seen_at(tab, 712.0, 275.0) == :paper
  run_for(tab, 3s)
  expect seen_at(tab, 790.0, 300.0) == :paper
  expect seen_at(tab, 712.0, 275.0) == :pigment(:green)
}

test "a pulse on the left of the ring becomes a spot on the left of the feather" {
  set_time_limit(8m)
  tab = open_plate()
  click_each(tab, ["Spot", "Red", "Both sides"])
  touch_ring(tab, 22)
  run_for(tab, 1s)
  expect seen_on_ring(tab, 22, 0.912) == :pigment(:red)
  expect seen_on_ring(tab, 73, 0.912) != :pigment(:red)
  run_for(tab, 4s)
  expect seen_at(tab, 1015.0, 263.0) == :pigment(:red)
  expect seen_at(tab, 1135.0, 263.0) != :pigment(:red)
}

test "hunger leaves a pale bar across both vanes" {
  set_time_limit(8m)
  tab = open_plate()
  tab.click("Feast")
  run_for(tab, 4s)
  tab.click("Hungry")
  run_for(tab, 1s)
  tab.click("Feast")
  run_for(tab, 3s)
  for x in [1035.0, 1115.0] {
    expect [300.0, 320.0, 350.0].map(y => brightness_at(tab, x, y) > 160) == [false, true, false]
  }
}

test "a long hunger empties the store of pigment" {
  set_time_limit(8m)
  tab = open_plate()
  tab.click("Hungry")
  run_for(tab, 12s)
  expect [405.0, 410.0, 430.0, 435.0].all(x => brightness_at(tab, x, 545.0) < 120)
}

test "cutting the food grows a narrow stem" {
  set_time_limit(8m)
  tab = open_plate()
  tab.click("Hungry")
  tab.click("Fast")
  run_for(tab, 5s)

  // These are about 5 and 16 cells from the shaft. Paper shows between starved barbs.
  is_bare = [1062.0, 1035.0].map(x => [410.0, 412.0, 414.0].all(y => seen_at(tab, x, y) == :paper))
  expect is_bare == [false, true]
}

test "a browser that has no GPU is told so" {
  tab = test_tabs.open_tab("/")
  expect tab.is_visible("This page needs a browser that has WebGPU.")
}

test "a player can grow a target exactly, with only the page's controls" {
  set_time_limit(8m)
  tab = open_quietly()
  click_each(tab, ["Solo", "Next target", "Wash", "Small", "Gold"])
  expect tab.texts(css(".caption p")) == [
    "as it grows",
    "not yet begun",
    "Cedar waxwing",
    "shaft",
    "pigment store",
    "seam",
    "Touch the ring to begin. A wash makes a good start.",
  ]
  touch_ring(tab, 10)
  click_often(tab, "One moment", 48)
  tab.click("Black")
  touch_ring(tab, 60)
  click_often(tab, "One moment", 110 - 48)
  click_each(tab, ["Large", "Rust"])
  touch_ring(tab, 30)
  tab.click("Fast")
  tab.click("Grow")
  test_tabs.wait(10s)
  expect score(tab) == "100% match"

  tab.click("Try again")
  tab.click("Grow")
  test_tabs.wait(15s)
  expect score(tab) == "0% match"
  tab.click("Next feather")
  expect tab.is_visible("Eurasian jay")
}

test "once a feather has joined the fan, the captions no longer speak of its tube" {
  set_time_limit(8m)
  tab = open_quietly()
  tab.click("Solo")
  tab.click("Fast")
  tab.click("Grow")
  wait_until_finished(tab)
  test_tabs.wait(4s)
  expect tab.is_visible("In its tube") and tab.has_text(css(".narration"), "The tube splits")

  test_tabs.wait(2s)
  expect not tab.is_visible("In its tube") and not tab.is_visible("as it grows")
  expect not tab.has_text(css(".narration"), "tube")
  expect tab.has_text(css(".narration"), "The feather has joined the fan.")
  expect ["0% match", "Try again", "Next feather"].all(words => tab.is_visible(words))

  tab.click("Try again")
  expect tab.is_visible("In its tube") and tab.is_visible("as it grows")
}

test "at every frame, the tube's heading shows unless the feather is said to be in the fan" {
  set_time_limit(8m)
  tab = open_quietly()
  tab.click("Fast")
  joined = "The feather has joined the fan."
  always(
    () => tab.is_visible("In its tube") != tab.is_visible(joined),
    () => {
      expect test_tabs.becomes_true(20s, () => tab.is_visible(joined))
      expect test_tabs.becomes_true(2s, () => tab.is_visible("Cedar waxwing"))
    },
  )
}

test "the guide says what to do, and marks where" {
  set_time_limit(8m)
  tab = open_plate()
  tab.click("Guided")
  expect tab.is_visible("Now change the feeding to Feast.")
  tab.click(css(".awaited"))
  expect tab.is_visible("Touch the ring anywhere for a small green wash.")
  touch_ring(tab, 80)
  run_for(tab, 5s)
  expect tab.is_visible("Touch the mark for a large blue eye.")
  expect seen_on_ring(tab, 48, 0.78) == :pigment(:blue)
}

test "the first feather is matched just as README.md says" {
  set_time_limit(8m)
  tab = open_quietly()
  tab.set_frame_rate(4)
  expect tab.is_visible("Target 1") and tab.is_visible("Indian peafowl")
  tab.click("Guided")
  steps: List<(Str, Str?)> = [
    ("Now change the feeding to Feast.", "Feast"),
    ("Touch the ring anywhere for a small green wash.", none),
    ("Touch the mark for a large blue eye.", none),
    ("Now change the feeding to Fed.", "Fed"),
    ("Now change the feeding to Lean.", "Lean"),
    ("Touch the ring anywhere for a large gold wash.", none),
  ]
  for (words, button) in steps {
    expect test_tabs.becomes_true(10s, () => line(tab) == words)
    if button is some(name) { tab.click(name) } else { touch_ring(tab, 48) }
  }

  wait_until_finished(tab)
  expect score(tab) == "100% match" and tab.is_visible("Next feather")
}

test "aiming at the ring shows faintly what a touch would paint" {
  set_time_limit(8m)
  tab = open_plate()
  click_each(tab, ["Pause", "Black", "Wash", "Small"])
  before = brightness_at(tab, 1100.0, 420.0)
  point_at_ring(tab, 20)
  run_for(tab, 300ms)
  expect 100 < brightness_at(tab, 1100.0, 420.0) < before - 20
}

test "the player's feather is still in the fan after a reload, and after the GPU is lost" {
  set_time_limit(8m)
  tab = open_plate()
  click_each(tab, ["Solo", "Wash", "Small", "Black"])
  tab.click("Fast")
  touch_ring(tab, 10)
  run_for(tab, 14s)
  tab.reload()
  run_for(tab, 1s)
  expect seen_at(tab, 712.0, 275.0) == :pigment(:black)
  tab.lose_gpu(missing_for: 1s)
  run_for(tab, 5s)
  expect seen_at(tab, 712.0, 275.0) == :pigment(:black)
}

test "the fan spreads over the whole picture, and a touch folds it again" {
  set_time_limit(8m)
  tab = open_plate()
  tab.click("Fan")
  run_for(tab, 1500ms)
  expect seen_at(tab, 765.0, 45.0) == :pigment(:blue)
  expect seen_at(tab, 1375.0, 120.0) == :paper and not tab.is_visible("Indian peafowl")
  touch_ring(tab, 10)
  run_for(tab, 1500ms)
  expect seen_at(tab, 1375.0, 120.0) == :pigment(:green) and tab.is_visible("Indian peafowl")
}

test "the dotted line goes while the fan is spread, and is back once it folds" {
  set_time_limit(8m)

  // At `clear_of_fan`, the way from the ring to the hidden tube crosses bare paper.
  (width, height, clear_of_fan) = each((1100, 620, 0.7), (390, 760, 0.3))
  tab = open_quietly()
  tab.resize(width, height)
  tab.click("Solo")
  click_often(tab, "One moment", 20)
  tab.click("Fan")
  run_for(tab, 1500ms)
  expect not is_dotted_at(tab, F32(clear_of_fan), spread: 1, grown: 20)
  tab.click("Fan")
  run_for(tab, 1500ms)
  expect is_dotted_at(tab, 0.12, spread: 0, grown: 20)
}
