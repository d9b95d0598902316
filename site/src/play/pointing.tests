// Tracing a speck back to the ring, by pointer and by key.
import test_tabs { css }
import ../support/looking { point_at, run_for, seen_at, seen_on_ring }
import ../support/playing { line, open_plate, open_quietly, press }

with test_tabs

test "pointing at a speck turns the ring to the moment that made it" {
  set_time_limit(8m)
  tab = open_plate()
  point_at(tab, 1095.0, 110.0)
  run_for(tab, 300ms)
  expect line(tab) == "This speck of barb 8 was made by cell 8 on the right, at moment 17."
  expect [42, 61, 70].all(place => seen_on_ring(tab, place, 0.912) == :pigment(:green))

  // The thread crosses the paper between the tube and the feather.
  expect [178.0, 188.0].map(y => seen_at(tab, 940.0, y) == :paper) == [true, false]
  run_for(tab, 5s)
  expect seen_on_ring(tab, 61, 0.912) == :pigment(:blue)
}

test "the keys can trace a speck on either feather, and then go back to aiming" {
  set_time_limit(8m)
  tab = open_quietly()
  tab.click("Solo")
  press(tab, ".", times: 10)
  press(tab, "t up left left down down")
  expect line(tab) == "This speck of barb 4 was made by cell 2 on the left, at moment 10."

  // The target goes on below the ten moments that have grown.
  press(tab, "t down down right right")
  expect line(tab) == "This speck of barb 4 was made by cell 1 on the right, at moment 12."
  run_for(tab, 200ms)
  expect seen_on_ring(tab, 42, 0.912) == :pigment(:green)

  // The tool in hand is the peacock's eye, which begins with its gold rim.
  press(tab, "t x")
  expect line(tab) == "Paused. You can still paint the ring."
  run_for(tab, 200ms)
  expect seen_on_ring(tab, 42, 0.912) == :pigment(:gold)
}

test "a speck that's been rewound is no longer traced" {
  set_time_limit(8m)
  tab = open_quietly()
  point_at(tab, 1095.0, 215.0)
  expect tab.has_text(css(".narration"), "This speck")
  tab.press("r")
  expect not tab.has_text(css(".narration"), "This speck")
}

test "whatever changes under a resting pointer, the trace is of what's there now" {
  set_time_limit(8m)
  (control, x) = each(("Next target", 1378.0), ("Start over", 1095.0), ("Guided", 1095.0))
  tab = open_quietly()
  point_at(tab, x, 215.0)
  expect tab.has_text(css(".narration"), "This speck")
  tab.press_in(control, "enter")
  shown = [false, true].map(is_pointed_afresh => {
    if is_pointed_afresh { point_at(tab, x + 0.01, 215.0) }
    run_for(tab, 200ms)
    (tab.has_text(css(".narration"), "This speck"), seen_on_ring(tab, 34, 0.912))
  })

  expect shown[0] == shown[1]
}
