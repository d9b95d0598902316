// Whether the feather waits while the help is open or the fan is spread.
import test_tabs { wait }
import ../support/choosing { fan_lines }
import ../support/looking { touch_ring }
import ../support/playing { click_each, finished_moves, open_quietly }

with test_tabs

test "a player's feather waits while the help is open, and while the fan is spread" {
  set_time_limit(8m)
  tab = open_quietly()
  click_each(tab, ["Solo", "Wash", "Small", "Red"])
  touch_ring(tab, 20)
  for (opens, closes, feeding) in [("How it works", "Close", "Lean"), ("Fan", "Fan", "Feast")] {
    wait(2s)
    tab.click(opens)
    wait(10s)
    click_each(tab, [closes, feeding])
  }

  expect finished_moves(tab) == ["Small red wash, moment 1", "Lean, moment 18", "Feast, moment 36"]
}

test "the bird goes on while the help is open" {
  set_time_limit(8m)
  tab = open_quietly()
  click_each(tab, ["Fast", "How it works"])
  wait(20s)
  tab.click("Close")
  expect tab.is_visible("Target 2") and tab.is_visible("Cedar waxwing")
  expect fan_lines(tab, 6)[5] == "The bird's, for the Indian peafowl, at 100%. Rework"
}
