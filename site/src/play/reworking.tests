// Reworking feathers on the page.
import json
import test_tabs { BrowserTab, css }
import ../rules/birds { Bird }
import ../rules/follicle { Cue }
import ../rules/pulse { Pigment }
import ../rules/ring { Tick }
import ../support/choosing { fan_lines }
import ../support/looking {
  brightness_at, is_hatched, point_at, run_for, seen_at, seen_on_ring, touch_ring,
}
import ../support/playing {
  click_each, click_often, go_to, is_pressed, line, open_quietly, press, score, wait_until_finished,
}
import ../support/storing { Form, open_with_fifteen, records_in }

with test_tabs

// The jay, but with its first black bar at this moment of the code's.
fn jay_with_bar_at(moment: Tick) -> List<Cue> {
  Bird.jay.script()
    .map(cue => if cue.moment == 24 { Cue { ..cue, moment } } else { cue })
    .sorted_by(cue => cue.moment)
}

// Makes these moves in Solo, all at the shaft, and lets the feather finish.
fn grow(tab: BrowserTab, moves: [Cue]) {
  var now = 0
  press(tab, "right left")
  for cue in moves {
    :paint(tool, _) = cue.move else panic("These moves are all pulses.")
    press(tab, ".", times: cue.moment - now)
    now = cue.moment
    click_each(tab, [tool.shape.label, tool.breadth.label, tool.pigment.label])
    press(tab, "right left x")
  }

  click_each(tab, ["Fast", "Grow"])
  wait_until_finished(tab)
}

test "the jay's late bar is mended, and both feathers are saved" {
  set_time_limit(8m)
  tab = open_quietly()
  click_each(tab, ["Solo", "Next target", "Next target"])
  grow(tab, jay_with_bar_at(29))
  expect score(tab) == "97% match"

  tab.click("Rework")
  expect score(tab) == "97% match" and tab.is_visible("13 moves")
  expect ["Keep", "Undo", "Rewind", "Earlier", "Remove"].all(name => tab.is_disabled(name))
  expect tab.count(css(".marker")) == 13
  tab.click("Medium black bar, moment 30")
  expect line(tab) == "Medium black bar, moment 30" and tab.is_disabled("Turn clockwise")

  // The ring is at the bar's first moment, and the feather lies whole beside it.
  run_for(tab, 200ms)
  expect seen_on_ring(tab, 60, 0.912) == :pigment(:black)
  expect seen_at(tab, 1100.0, 480.0) == :pigment(:blue)
  expect [20, 27, 34, 45].map(moment => is_hatched(tab, 60, moment)) == [false, true, false, false]
  tab.set_gpu_drawing(false)

  for percent in [98, 98, 99, 99, 100] {
    tab.click("Earlier")
    expect score(tab) == "{percent}% match"
  }

  expect line(tab) == "Medium black bar, moment 25" and tab.is_disabled("Rewind")
  run_for(tab, 200ms)
  expect not is_hatched(tab, 60, 27)
  tab.set_gpu_drawing(false)

  both = [29, 24].map(moment => json.encode(jay_with_bar_at(moment)))
  expect records_in(tab, both, target: 2) == both[..1]
  tab.click("Keep")
  expect score(tab) == "100% match" and tab.has_text(css(".narration"), "the feather unrolls")
  expect not tab.is_visible("Keep") and tab.is_visible("Rework")
  tab.reload()
  expect records_in(tab, both, target: 2) == both
  expect fan_lines(tab, 7)[5..]
    == [97, 100].map(percent => "Yours, for the Eurasian jay, at {percent}%. Rework Star")
}

fn rework_after_watching(bird: Bird) -> BrowserTab {
  tab = open_quietly()
  tab.set_frame_rate(4)
  click_often(tab, "Next target", Int(bird))
  tab.click("Fast")
  expect test_tabs.becomes_true(20s, () => tab.is_disabled("One moment"))
  click_each(tab, ["Fan", "Older feather", "Rework"])

  // A tooltip under the resting pointer would have the same name as its button.
  tab.hover(css("h1"))
  tab.set_frame_rate(10)
  test_tabs.wait(500ms)
  tab
}

test "the flicker's stripe is one move, which shifts as far as the tip" {
  set_time_limit(8m)
  tab = rework_after_watching(:flicker)
  var names = List<Text>()
  while tab.is_enabled("Next move") {
    tab.click("Next move")
    names.push(line(tab))
    expect tab.name_of(css(`.marker[aria-pressed="true"]`)) == line(tab)
  }

  expect names == [
    "Small black wash, moment 1",
    "Medium red wash, moment 45",
    "Large black brush, moments 61 to 170",
    "Large white wash, moment 181",
  ]
  tab.click("Previous move")
  expect tab.value("Moment shown") == "61" and tab.texts(css(".moment")) == ["61"]
  click_often(tab, "Earlier", 60)
  expect score(tab) == "93% match" and tab.is_disabled("Earlier") and tab.is_enabled("Later")
  tab.click("Remove")
  expect score(tab) == "88% match" and tab.is_visible("3 moves")
  tab.click("Undo")
  expect score(tab) == "93% match" and line(tab) == "Large black brush, moments 1 to 110"
}

test "the marks show on every pigment and on missing vane, until Misses is switched off" {
  set_time_limit(8m)
  tab = rework_after_watching(:waxwing)

  // The waxwing is black from moment 49 to 110, and gold before that.
  bars = [
    (Pigment.black, 30),
    (:rust, 52),
    (:red, 62),
    (:gold, 72),
    (:green, 82),
    (:blue, 92),
    (:white, 102),
  ]
  click_each(tab, ["Bar", "Small"])
  for (pigment, moment) in bars {
    go_to(tab, moment)
    tab.click(pigment.label)
    press(tab, "right x")
  }

  go_to(tab, 150)
  tab.click("Lean")
  for is_on in [true, false] {
    expect tab.is_checked("Misses") == is_on
    run_for(tab, 500ms)
    expect bars.all(bar => is_hatched(tab, 62, bar.1 + 2) == is_on)
    expect is_hatched(tab, 74, 200) == is_on and not is_hatched(tab, 62, 130)
    tab.set_gpu_drawing(false)
    tab.click("Misses")
  }
}

test "the jay stands out in the fan, and opens in Solo against its own target" {
  set_time_limit(8m)
  tab = open_quietly()
  tab.click("Fan")
  run_for(tab, 1500ms)
  expect line(tab) == "Choose a feather to rework it."
    and seen_at(tab, 1110.0, 170.0) == :pigment(:blue)
  tab.set_gpu_drawing(false)
  point_at(tab, 765.0, 200.0)
  tab.pointer_down()
  tab.pointer_up()
  expect line(tab) == "The bird's, for the Eurasian jay, at 100%. Rework"
  run_for(tab, 200ms)
  expect seen_at(tab, 765.0, 45.0) == :pigment(:blue)
    and seen_at(tab, 1110.0, 170.0) is :other(_, _, _)
  tab.set_gpu_drawing(false)

  tab.click("Rework")
  expect ["Solo", "Fan"].map(name => is_pressed(tab, name)) == [true, false]
  tab.click("Next move")
  expect tab.is_visible("Eurasian jay") and line(tab) == "Small blue wash, moment 1"
  expect tab.is_disabled("Keep") and tab.is_disabled("Earlier")
  tab.click("Next move")
  click_often(tab, "Later", 10)
  expect score(tab) == "94% match" and tab.is_enabled("Keep")

  tab.click("Misses")
  run_for(tab, 1500ms)
  expect [29.0, 36.5, 41.5].map(moment => seen_at(tab, 1092.0, 76.0 + 2.15 * moment))
    == [:pigment(:blue), :pigment(:white), :pigment(:black)]
  tab.set_gpu_drawing(false)
  click_often(tab, "Earlier", 10)
  expect score(tab) == "100% match" and tab.is_disabled("Keep")
}

test "a hungry motmot is marked until it's fed, and Start over keeps nothing" {
  set_time_limit(8m)
  tab = rework_after_watching(:motmot)
  go_to(tab, 65)
  expect is_pressed(tab, "Lean")
  tab.click("Hungry")
  expect score(tab) == "77% match" and line(tab) == "Hungry, moment 65"
  run_for(tab, 500ms)
  expect [58, 70, 120, 160, 172].map(moment => is_hatched(tab, 54, moment))
    == [false, true, true, true, false]
  expect brightness_at(tab, 1092.0, 442.0) > brightness_at(tab, 1362.0, 442.0) + 20
  tab.set_gpu_drawing(false)

  tab.click("Start over")
  expect score(tab) == "not yet begun" and not tab.is_visible("Keep")
  expect fan_lines(tab, 6).all(words => words.starts_with("The bird's"))
}

test "a touch adds a move at the moment shown, and a speck that's pressed goes to its moment" {
  set_time_limit(8m)
  tab = open_quietly()
  click_each(tab, ["Fan", "Older feather", "Older feather", "Rework", "Brush", "Small", "Red"])

  test_tabs.wait(1200ms)
  point_at(tab, 1095.0, 300.0)
  expect line(tab).ends_with("on the right, at moment 105.")
  tab.pointer_down()
  tab.pointer_up()
  touch_ring(tab, 70)
  expect line(tab) == "Small red brush, moment 105" and tab.is_visible("10 moves")
  tab.click("Undo")

  tab.click("Medium gold eye, moment 49")
  for name in ["Turn clockwise", "Turn counterclockwise"] {
    tab.click(name)
    expect score(tab) == "96% match" and tab.is_enabled("Keep")
    tab.click("Undo")
    expect score(tab) == "100% match" and tab.is_disabled("Keep") and tab.is_disabled("Undo")
  }
}

test "the oldest of fifteen older feathers opens against the present target, and makes room" {
  set_time_limit(8m)
  tab = open_with_fifteen(each(Form.untargeted, Form.album))
  tab.click("Next target")
  unnamed: Text = "Yours, from an older save. Rework Star"
  expect fan_lines(tab, 20)[5..] == List.filled(15, unnamed)
  click_often(tab, "Newer feather", 5)
  click_each(tab, ["Rework", "Spot", "Black", "Next move"])
  expect tab.is_visible("Cedar waxwing") and line(tab) == "Lean, moment 1"
  go_to(tab, 60)
  press(tab, "right x")
  percent = score(tab).replace(" match", "")
  tab.click("Keep")

  tab.reload()
  expect fan_lines(tab, 20)[5..]
    == List.filled(14, unnamed) + ["Yours, for the Cedar waxwing, at {percent}. Rework Star"]
  click_often(tab, "Newer feather", 5)
  click_each(tab, ["Rework", "Next move"])
  expect line(tab) == "Lean, moment 2"
}
