// What a watcher's hands do to the bird's feather, and what the toolbox shows meanwhile.
import json
import test_tabs { BrowserTab, css }
import ./rules/birds { Bird }
import ./rules/follicle { Cue }
import ./rules/pulse { Tool }
import ./support/looking { run_for, seen_at, touch_ring }
import ./support/playing {
  choice_in, click_each, click_often, is_pressed, open_plate, open_quietly, press, score,
}
import ./support/storing { records_in }

with test_tabs

test "a watcher who picks Red at the last moment doesn't have the bird's feather saved" {
  set_time_limit(2m)
  tab = test_tabs.open_tab("/")
  tab.click("Pause")
  click_often(tab, "One moment", 329 - 72)
  click_each(tab, ["Red", "One moment"])
  expect tab.is_disabled("One moment") and choice_in(tab, "Mode") == "Watch"
  expect records_in(tab, [json.encode(Bird.peacock.script())]).is_empty()
}

test "after a pick, the bird's feather is the sixth in the fan until a reload" {
  set_time_limit(8m)
  tab = open_plate()
  run_for(tab, 20s)
  tab.click("Red")
  run_for(tab, 9600ms)
  expect seen_at(tab, 712.0, 275.0) == :pigment(:green)
  tab.reload()
  run_for(tab, 300ms)
  expect seen_at(tab, 712.0, 275.0) == :paper
}

// The jay, paused after ten moments.
fn watch_the_jay() -> BrowserTab {
  tab = open_quietly()
  click_often(tab, "Next target", 2)
  press(tab, ".", times: 10)
  tab
}

fn shows_tool(tab: BrowserTab, names: [Str]) -> Bool { names.all(name => is_pressed(tab, name)) }

test "the toolbox keeps a watcher's picks while the bird finishes, and then follows it again" {
  set_time_limit(8m)
  tab = watch_the_jay()
  tab.set_frame_rate(4)
  click_each(tab, ["Spot", "Red", "Grow"])
  for _ in 0..34 {
    test_tabs.wait(1s)
    expect shows_tool(tab, ["Spot", "Small", "Red"])
  }

  expect tab.is_disabled("One moment") and score(tab) == "100% match"
  expect test_tabs.becomes_true(7s, () => tab.is_visible("Spotted woodpecker"))
  expect shows_tool(tab, ["Wash", "Small", "Black"]) and choice_in(tab, "Mode") == "Watch"
}

test "a watcher's touch paints with what they picked, and the feather is saved as theirs" {
  set_time_limit(8m)
  tab = watch_the_jay()
  tab.set_frame_rate(4)
  click_each(tab, ["Spot", "Red"])
  press(tab, ".", times: 40 - 10)
  touch_ring(tab, 22)
  expect choice_in(tab, "Mode") == "Solo"
  tab.click("Grow")
  test_tabs.wait(32s)

  // The bird has made its wash, one black bar and one white.
  by_bird = Bird.jay.script().filter(cue => cue.moment < 40)
  spot = Cue { moment: 40, move: :paint(Tool { shape: :spot, breadth: :small, pigment: :red }, 22) }
  expect by_bird.size == 3 and records_in(tab, [json.encode(by_bird + [spot])], target: 2).size == 1
}

test "the keys for tools leave the feather to the bird, and a key for feeding takes over" {
  set_time_limit(8m)
  tab = watch_the_jay()
  press(tab, "q w e m")
  expect choice_in(tab, "Mode") == "Watch" and shows_tool(tab, ["Bar", "Medium", "White"])
  expect tab.attribute("Both sides", "aria-pressed") == "false"
  tab.press("a")
  expect choice_in(tab, "Mode") == "Solo" and is_pressed(tab, "Lean")
}

test "S doesn't take over from a bird that's at Feast, but the Feast button does" {
  tab = test_tabs.open_tab("/")
  tab.press("s")
  expect choice_in(tab, "Feeding") == "Feast" and choice_in(tab, "Mode") == "Watch"
  tab.click("Feast")
  expect choice_in(tab, "Mode") == "Solo"
}
