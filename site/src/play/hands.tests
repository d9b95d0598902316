// Holding the brush with a finger or a key, whatever else happens meanwhile.
import json
import random
import shading { Vec2, vec2 }
import test_tabs { BrowserTab, css, open_tab, wait }
import ../rules/game { Game }
import ../rules/pulse { Shape, Tool }
import ../rules/script
import ../support/looking { board_in, on_canvas, point_at, point_at_ring }
import ../support/playing {
  click_each, click_often, finished_moves, line, open_quietly, press, score,
}
import ../support/storing { records_in }

with test_tabs

// ## Fingers

type Spot = near_side | far_side | paper | target

fn pixel_of(tab: BrowserTab, spot: Spot) -> (F64, F64) {
  at: Vec2 = match spot {
    :near_side => board_in(tab).face.point(22, 0.8)
    :far_side => board_in(tab).face.point(66, 0.8)
    :paper => vec2(760, 650)
    :target => vec2(1378, 215)
  }

  on_canvas(tab, F64(at.x), F64(at.y))
}

fn put_down(tab: BrowserTab, finger: Int, spot: Spot) {
  (x, y) = pixel_of(tab, spot)
  tab.finger_down(css("canvas"), x, y, finger: finger)
}

fn open_with_brush() -> BrowserTab {
  tab = open_quietly(has_touch_screen: true)
  for name in ["Solo", "Brush"] { tab.tap(name) }
  tab
}

const five_seconds = "Large blue brush, moments 1 to 45"

test "one finger paints for as long as it's held" {
  set_time_limit(8m)
  tab = open_with_brush()
  put_down(tab, 1, :near_side)
  wait(5s)
  tab.finger_up(finger: 1)
  expect finished_moves(tab) == [five_seconds]
}

test "a second finger doesn't end a stroke, or move it, or hold up its growth" {
  set_time_limit(8m)
  (spot, rest) = each((Spot.paper, 0s), (Spot.far_side, 0s), (Spot.target, 2s))
  tab = open_with_brush()
  put_down(tab, 1, :near_side)
  wait(1s)
  put_down(tab, 2, spot)
  wait(rest)
  tab.finger_up(finger: 2)
  wait(4s - rest)
  tab.finger_up(finger: 1)
  expect finished_moves(tab) == [five_seconds]
}

test "a thumb that was already on the paper makes no difference, whenever it lifts" {
  set_time_limit(8m)
  is_early = each(true, false)
  tab = open_with_brush()
  put_down(tab, 1, :paper)
  put_down(tab, 2, :near_side)
  wait(1s)
  if is_early { tab.finger_up(finger: 1) }
  wait(4s)
  tab.finger_up(finger: 2)
  wait(1s)
  if not is_early { tab.finger_up(finger: 1) }
  expect finished_moves(tab) == [five_seconds]
}

test "a brush that a finger or the key holds paints on, whatever three other fingers do" {
  set_time_limit(12m)
  (seed, is_key) = each((1, false), (2, false), (3, true))
  tab = open_with_brush()
  var draw = random.new(u64(seed)), is_down = [false; 3]
  if is_key {
    tab.press("right")
    tab.key_down("x")
  } else {
    put_down(tab, 4, :near_side)
  }

  for _ in 0..50 {
    (index, spot) = (draw.below(3), Spot.all[draw.below(4)])
    if not is_down[index] {
      put_down(tab, index + 1, spot)
      is_down[index] = true
    } else if draw.below(2) == 0 {
      (x, y) = pixel_of(tab, spot)
      tab.finger_move(css("canvas"), x, y, finger: index + 1)
    } else {
      tab.finger_up(finger: index + 1)
      is_down[index] = false
    }

    wait(100ms)
  }

  // No finger that's still down takes the stroke over.
  if is_key { tab.key_up("x") } else { tab.finger_up(finger: 4) }
  wait(1s)
  for index, is_left in is_down {
    if is_left { tab.finger_up(finger: index + 1) }
  }

  expect finished_moves(tab) == [five_seconds]
}

test "a stroke that the browser interrupts ends, and other fingers work again" {
  set_time_limit(8m)
  tab = open_with_brush()
  put_down(tab, 1, :near_side)
  wait(5s)
  tab.cancel_touch()
  put_down(tab, 2, :target)
  expect line(tab).starts_with("This speck")
  tab.finger_up(finger: 2)
  expect finished_moves(tab) == [five_seconds]
}

// ## The key

test "with every pulse, a held key paints just what a held pointer would" {
  set_time_limit(2m)
  tab = open_tab("/")
  tab.click("Solo")
  tab.press("right")
  var by_pointer = Game(), place = 49
  by_pointer.choose_mode(:solo)
  for shape in Shape.all {
    tab.click(shape.label)
    by_pointer.pick_up(Tool { ..by_pointer.tool, shape })
    tab.key_down("x")
    by_pointer.touch(place)
    for _ in 0..3 {
      tab.key_repeat("x")
      press(tab, ". right")
      place += 1
      by_pointer.inch()
      by_pointer.drag(place)
    }

    tab.key_up("x")
    by_pointer.lift()
  }

  press(tab, ".", times: 330)
  expect records_in(tab, [json.encode(by_pointer.follicle.history)]).size == 1
}

test "a key that's still down when the player leaves the window paints no more" {
  set_time_limit(2m)
  tab = open_tab("/")
  click_each(tab, ["Solo", "Brush", "Small", "Red"])
  tab.press("right")
  tab.key_down("x")
  tab.hide()
  tab.show()
  press(tab, ".", times: 330)
  expect records_in(tab, [json.encode([script.paint(0, :small, :red, :brush, out: 1)])]).size == 1
}

test "a guided stripe can be painted by holding the key down" {
  set_time_limit(8m)
  tab = open_quietly()
  tab.click("Fast")
  tab.click("Guided")
  click_often(tab, "Next target", 7)
  tab.press("right")
  for _ in 0..2 {
    tab.press("x")
    wait(2s)
  }

  expect tab.is_visible("Hold the black brush on the mark.")
  tab.key_down("x")
  for _ in 0..60 {
    tab.key_repeat("x")
    wait(100ms)
  }

  expect score(tab) == "100% match"
  expect tab.is_visible("Touch the ring anywhere for a large white wash.")
}

test "the mouse steers a brush that the key holds, off the ring and back again" {
  set_time_limit(8m)
  tab = open_quietly()
  click_each(tab, ["Solo", "Brush", "Small", "Red"])
  point_at_ring(tab, 22)
  tab.key_down("x")
  wait(2s)
  point_at(tab, 760.0, 650.0)
  wait(1s)
  point_at_ring(tab, 66)
  wait(2s)
  tab.key_up("x")
  expect finished_moves(tab)
    == ["Small red brush, moments 1 to 18", "Small red brush, moments 27 to 45"]
}
