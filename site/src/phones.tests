// The page on small screens. panels/captions.tests has the headings there.
import json
import shading { Vec2, vec2 }
import test_tabs { BoundingBox, BrowserTab, css, role, wait }
import ./rules/target { Target }
import ./scene/layout { Layout }
import ./support/choosing { fan_lines, is_jay_drawn_starred, late_jay, starred_jay }
import ./support/looking { board_in, run_for, seen_at }
import ./support/playing {
  click_each, click_often, go_to, line, open_plate, open_quietly, press, score,
}
import ./support/storing { store_record }

with test_tabs

// Converts from the board's units to the window's pixels.
fn in_window(picture: BoundingBox, board: Layout, from: Vec2, to: Vec2) -> BoundingBox {
  (corner, size) = ((from - board.camera.top_left) / board.pixel, (to - from) / board.pixel)
  BoundingBox {
    x: picture.x + F64(corner.x),
    y: picture.y + F64(corner.y),
    width: F64(size.x),
    height: F64(size.y),
  }
}

// The ring, and the broadest that each flat feather can be, with its bare quill.
fn drawn_in(picture: BoundingBox, board: Layout) -> List<BoundingBox> {
  (center, corner) = (board.face.center, vec2(1, 1) * board.face.radius)
  var drawn: List<BoundingBox> = [in_window(picture, board, center - corner, center + corner)]
  for x in [board.feather_x, board.target_x] {
    for (reach, end) in [(50, 300), (3, 330)] {
      half = F32(reach) * board.scale
      drawn.push(
        in_window(picture, board, vec2(x - half, board.top), vec2(x + half, board.level(end)))
      )
    }
  }

  drawn
}

fn is_inside(inner: BoundingBox, outer: BoundingBox) -> Bool {
  outer.x - 0.5 < inner.x
    and outer.y - 0.5 < inner.y
    and inner.x + inner.width < outer.x + outer.width + 0.5
    and inner.y + inner.height < outer.y + outer.height + 0.5
}

// Every control is whole and on the screen, none covers the ring or a flat feather, and there's
// nothing to scroll to. `spread` is how far the fan has spread.
fn expect_tidy(tab: BrowserTab, width: Int, height: Int, spread: F32 = 0) {
  window = BoundingBox { x: 0.0, y: 0.0, width: F64(width), height: F64(height) }
  picture = tab.bounding_box(css("canvas"))
  expect not tab.overflows_horizontally(css("html"))
  expect tab.bounding_boxes(css(".plate > *:is(header, main, footer), canvas, button, input"))
    .all(box => is_inside(box, window))

  drawn = drawn_in(picture, board_in(tab).spread(spread))
  for box in tab.bounding_boxes(css("main button, main input")) {
    expect is_inside(box, picture) and not drawn.any(it => it.overlaps(box))
  }

  expect is_inside(tab.bounding_box(css(".narration")), picture)
}

fn tap(tab: BrowserTab, name: Str) { tab.tap(role(:button, name)) }

// Spreads the fan, and touches the feather that's this far from the ring's center.
fn touch_in_fan(tab: BrowserTab, offset: Vec2) {
  tap(tab, "Fan")
  wait(1200ms)
  board = board_in(tab).spread(1)
  at = (board.face.center + offset - board.camera.top_left) / board.pixel
  tab.finger_down(css("canvas"), F64(at.x), F64(at.y))
  tab.finger_up()
}

// Drags the slider to about the right place, and then steps the rest of the way.
fn slide_to(tab: BrowserTab, moment: Int) {
  slider = tab.bounding_box("Moment shown")
  (x, travel) = (slider.width / 2.0, slider.height - slider.width)
  tab.finger_down("Moment shown", x, x + travel * 0.8)
  tab.finger_move("Moment shown", x, x + travel * F64(moment - 1) / 329.0)
  tab.finger_up()
  short = moment - (tab.value("Moment shown").to_int() else panic("A slider has a number."))
  expect short.abs() <= 2
  for _ in 0..short.abs() {
    tap(tab, if short > 0 { "Next moment" } else { "Previous moment" })
  }
}

test "on a phone, the feathers stand above the ring and everything fits" {
  set_time_limit(8m)
  tab = open_plate()
  tab.resize(390, 760)
  run_for(tab, 300ms)
  expect seen_at(tab, 630.0, 130.0) == :pigment(:green)
  expect seen_at(tab, 390.0, 800.0) == :pigment(:white)
  expect tab.texts(css(".part")) == ["shaft", "pigment store", "seam"]
  expect not tab.overflows_horizontally(css("html"))
  expect tab.bounding_boxes(css(".caption")).all(box => box.x >= 0.0 and box.x + box.width <= 390.0)
}

test "the jay is given a hungry spell and kept by touch, on a phone either way up" {
  set_time_limit(8m)
  (width, height) = each((360, 640), (844, 390), (640, 360))
  tab = open_quietly(has_touch_screen: true)
  tab.resize(width, height)
  touch_in_fan(tab, vec2(0, -400))
  expect line(tab) == "The bird's, for the Eurasian jay, at 100%. Rework"
  expect_tidy(tab, width, height, spread: 1)

  tap(tab, "Rework")
  wait(1200ms)
  tap(tab, "Small white bar, moment 71")
  expect line(tab) == "Small white bar, moment 71"
  slide_to(tab, 101)
  tap(tab, "Hungry")
  expect line(tab) == "Hungry, moment 101" and score(tab) == "34% match"
  slide_to(tab, 106)
  for (name, percent) in [("Fed", 93), ("Undo", 34), ("Fed", 93)] {
    tap(tab, name)
    expect score(tab) == "{percent}% match"
  }

  expect_tidy(tab, width, height)
  tap(tab, "Keep")
  wait(200ms)
  expect_tidy(tab, width, height)
  lines = fan_lines(tab, 6)
  expect lines[2] == "The bird's, for the Eurasian jay, at 100%. Rework"
  expect lines[5] == "Yours, for the Eurasian jay, at 93%. Rework Star"
}

test "a rework is tidy on phones either way up, and on bigger screens" {
  set_time_limit(8m)
  tab = open_quietly(has_touch_screen: each(false, true))

  // The guineafowl has the most moves. These have the first moment and the last.
  click_each(tab, ["Fan", "Newer feather", "Rework"])
  wait(1200ms)
  go_to(tab, 330)
  click_often(tab, "Lean", 3)
  phones = [(360, 640), (375, 667), (360, 740), (375, 812), (390, 844), (412, 915), (430, 932)]
  for (short, long) in phones[..] + [(600, 800), (768, 1024), (1080, 1920)] {
    for (width, height) in [(short, long), (long, short), (short, long - 80)] {
      tab.resize(width, height)
      wait(200ms)
      expect_tidy(tab, width, height)
      headings = tab.bounding_boxes(css(".caption:has(h2)"))
      expect not headings[0].overlaps(headings[1]) and not headings[1].overlaps(headings[2])
    }
  }
}

test "the late jay is kept, starred and unstarred by touch, on a phone either way up" {
  set_time_limit(8m)
  (width, height) = each((360, 640), (844, 390), (640, 360))
  tab = open_quietly(has_touch_screen: true)
  tab.resize(width, height)
  touch_in_fan(tab, vec2(0, -400))
  expect line(tab) == "The bird's, for the Eurasian jay, at 100%. Rework"
  tap(tab, "Rework")
  wait(1200ms)
  for name in ["Next move", "Next move", "Later", "Later", "Later", "Later", "Later", "Keep"] {
    tap(tab, name)
  }

  newest = vec2(240, -265)
  for (name, before, after) in [
    ("Star", late_jay, starred_jay),
    ("Unstar", starred_jay, late_jay),
  ] {
    touch_in_fan(tab, newest)
    expect line(tab) == before
    rework = tab.bounding_box(role(:button, "Rework"))
    tap(tab, name)
    expect line(tab) == after and is_jay_drawn_starred(tab) == (name == "Star")
    expect tab.bounding_box(role(:button, "Rework")) == rework
    expect_tidy(tab, width, height, spread: 1)
    tab.reload()
  }

  touch_in_fan(tab, newest)
  expect line(tab) == late_jay
}

test "the fan's longest lines are tidy on phones either way up, and on bigger screens" {
  set_time_limit(8m)
  tab = open_quietly(has_touch_screen: each(false, true))

  // This target has the longest name.
  moves = json.encode(Target.numbered(138).script)
  for number in 0..15 { store_record(tab, number, moves, target: 138) }
  tab.reload()
  press(tab, "f left " + "left g ".repeat(14))
  wait(1200ms)
  for (steps, ending) in [(0, "Starred. Rework Unstar"), (14, "are in use. Rework Star")] {
    press(tab, "right", times: steps)
    expect line(tab).contains("Green scalloped trogon, at 100%.") and line(tab).ends_with(ending)
    for (short, long) in [
      (360, 640), (375, 667), (390, 844), (430, 932), (768, 1024), (1080, 1920),
    ] {
      for (width, height) in [(short, long), (long, short), (short, long - 80)] {
        tab.resize(width, height)
        wait(200ms)
        expect_tidy(tab, width, height, spread: 1)
        expect not tab.overflows_horizontally(css(".narration"))
      }
    }
  }

  // A press on the disabled Star doesn't reach the picture, where it would fold the fan.
  (row, star) = (tab.bounding_box(css(".own-offers")), tab.bounding_box(role(:button, "Star")))
  tab.point_at(css(".own-offers"), star.x - row.x + 5.0, star.y - row.y + 5.0)
  tab.pointer_down()
  tab.pointer_up()
  expect line(tab).ends_with("are in use. Rework Star")
}
