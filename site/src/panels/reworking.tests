import json
import test_tabs { BrowserTab, css }
import ../album
import ../looking { is_hatched, open_plate, run_for, seen_at, seen_on_ring, touch_ring }
import ../rules/birds { Bird }
import ../rules/follicle { Cue }
import ../rules/pulse { Pigment }

with test_tabs

// A page that draws only when it's asked to.
pub fn open_quietly(has_touch_screen: Bool = false) -> BrowserTab {
  tab = open_plate(has_touch_screen: has_touch_screen)
  tab.set_gpu_drawing(false)
  tab
}

pub fn score(tab: BrowserTab) -> Text { tab.texts(css(".score")).join("") }

pub fn line(tab: BrowserTab) -> Text { tab.texts(css(".narration")).join("") }

pub fn click_often(tab: BrowserTab, name: Str, times: Int) {
  for _ in 0..times { tab.click(name) }
}

// The jay, but with its first black bar at this moment of the code's.
fn jay_with_bar_at(moment: ring.Tick) -> List<Cue> {
  Bird.jay.script()
    .map(cue => if cue.moment == 24 { Cue { ..cue, moment } } else { cue })
    .sorted_by(cue => cue.moment)
}

// Makes these moves in Solo, all at the shaft, and lets the feather finish.
fn grow(tab: BrowserTab, moves: [Cue]) {
  var now = 0
  for key in ["right", "left"] { tab.press(key) }
  for cue in moves {
    :paint(tool, _) = cue.move else panic("These moves are all pulses.")
    for _ in now..cue.moment { tab.press(".") }
    now = cue.moment
    for name in [tool.shape.label, tool.breadth.label, tool.pigment.label] { tab.click(name) }
    for key in ["right", "left", "x"] { tab.press(key) }
  }

  for name in ["Fast", "Grow"] { tab.click(name) }
  expect test_tabs.becomes_true(20s, () => tab.is_visible("Try again"))
}

test "the jay's late bar is mended, and both feathers are saved" {
  set_time_limit(8m)
  tab = open_quietly()
  for name in ["Solo", "Next target", "Next target"] { tab.click(name) }
  grow(tab, jay_with_bar_at(29))
  expect score(tab) == "97% match"

  tab.click("Rework")
  expect score(tab) == "97% match" and tab.is_visible("13 moves")
  expect ["Keep", "Undo", "Rewind", "Earlier", "Remove"].all(name => tab.is_disabled(name))
  expect tab.count(css(".marker")) == 13
  tab.click("Medium black bar, moment 30")
  expect line(tab) == "Medium black bar, moment 30" and tab.is_disabled("Turn clockwise")

  // The ring is at the bar's first moment, and the feather lies whole beside it.
  run_for(tab, 200ms)
  expect seen_on_ring(tab, 60, 0.912) == :pigment(:black)
  expect seen_at(tab, 1100.0, 480.0) == :pigment(:blue)
  expect [20, 27, 34, 45].map(moment => is_hatched(tab, 60, moment)) == [false, true, false, false]
  tab.set_gpu_drawing(false)

  for percent in [98, 98, 99, 99, 100] {
    tab.click("Earlier")
    expect score(tab) == "{percent}% match"
  }

  expect line(tab) == "Medium black bar, moment 25" and tab.is_disabled("Rewind")
  run_for(tab, 200ms)
  expect not is_hatched(tab, 60, 27)
  tab.set_gpu_drawing(false)

  both = [29, 24].map(moment => json.encode(jay_with_bar_at(moment)))
  expect album.records_in(tab, both, target: 2) == both[..1]
  tab.click("Keep")
  expect score(tab) == "100% match" and tab.has_text(css(".narration"), "the feather unrolls")
  expect not tab.is_visible("Keep") and tab.is_visible("Rework")
  tab.reload()
  expect album.records_in(tab, both, target: 2) == both
}

// Lets the bird finish a feather, and takes over too late, so that Rework is offered.
fn rework_after_watching(bird: Bird) -> BrowserTab {
  tab = open_quietly()
  tab.set_frame_rate(4)
  click_often(tab, "Next target", Int(bird))
  tab.click("Fast")
  expect test_tabs.becomes_true(20s, () => tab.is_disabled("One moment"))
  for name in ["Fed", "Rework"] { tab.click(name) }
  tab.set_frame_rate(10)
  test_tabs.wait(500ms)
  tab
}

test "the flicker's stripe is one move, which shifts as far as the tip" {
  set_time_limit(8m)
  tab = rework_after_watching(:flicker)
  var names = List<Text>()
  while tab.is_enabled("Next move") {
    tab.click("Next move")
    names.push(line(tab))
    expect tab.name_of(css(`.marker[aria-pressed="true"]`)) == line(tab)
  }

  expect names == [
    "Small black wash, moment 1",
    "Medium red wash, moment 45",
    "Large black brush, moments 61 to 170",
    "Large white wash, moment 181",
  ]
  tab.click("Previous move")
  expect tab.value("Moment shown") == "61" and tab.texts(css(".moment")) == ["61"]
  click_often(tab, "Earlier", 60)
  expect score(tab) == "93% match" and tab.is_disabled("Earlier") and tab.is_enabled("Later")
  tab.click("Remove")
  expect score(tab) == "88% match" and tab.is_visible("3 moves")
  tab.click("Undo")
  expect score(tab) == "93% match" and line(tab) == "Large black brush, moments 1 to 110"
}

fn go_to(tab: BrowserTab, moment: Int) { tab.type("Moment shown", "{moment}") }

test "the marks show on every pigment and on missing vane, until Misses is switched off" {
  set_time_limit(8m)
  tab = rework_after_watching(:waxwing)

  // The waxwing is black from moment 49 to 110, and gold before that.
  bars = [
    (Pigment.black, 30),
    (:rust, 52),
    (:red, 62),
    (:gold, 72),
    (:green, 82),
    (:blue, 92),
    (:white, 102),
  ]
  for name in ["Bar", "Small"] { tab.click(name) }
  for (pigment, moment) in bars {
    go_to(tab, moment)
    tab.click(pigment.label)
    for key in ["right", "x"] { tab.press(key) }
  }

  go_to(tab, 150)
  tab.click("Lean")
  for is_on in [true, false] {
    expect tab.is_checked("Misses") == is_on
    run_for(tab, 500ms)
    expect bars.all(bar => is_hatched(tab, 62, bar.1 + 2) == is_on)
    expect is_hatched(tab, 74, 200) == is_on and not is_hatched(tab, 62, 130)
    tab.set_gpu_drawing(false)
    tab.click("Misses")
  }
}
