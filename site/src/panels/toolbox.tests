import json
import test_tabs { open_tab }
import ../rules/follicle { Cue }
import ../rules/game { Game }
import ../rules/script
import ../support/playing { click_each, press }
import ../support/storing { records_in }

// The proof that a player can make any move stops at the game, so this goes on to the controls.
test "each control makes the move that it names, at any place on the ring" with test_tabs {
  set_time_limit(2m)
  tab = open_tab("/")
  tab.click("Solo")
  var expected = List<Cue>(), is_mirrored = true
  for moment in 0..96 {
    (shape, breadth) = (Shape.all[moment % 6], Breadth.all[moment / 6 % 3])
    (pigment, feeding) = (Pigment.all[moment % 7], Feeding.all[moment % 4])
    if moment % 5 == 0 {
      tab.click("Both sides")
      is_mirrored = not is_mirrored
    }

    click_each(tab, [shape.label, breadth.label, pigment.label, feeding.label])

    // The aim starts at the shaft, and goes once round the ring.
    press(tab, "right x .")
    held = Tool { shape, breadth, pigment, is_mirrored }
    expected.push(Cue { moment, move: :feed(feeding) })
    expected.push(Cue { moment, move: :paint(held, (49 + moment) % 96) })
  }

  press(tab, ".", times: 330 - 96)
  expect records_in(tab, [json.encode(expected)]).size == 1
}

test "with every pulse, a held key paints just what a held pointer would" with test_tabs {
  set_time_limit(2m)
  tab = open_tab("/")
  tab.click("Solo")
  tab.press("right")
  var by_pointer = Game(), place = 49
  by_pointer.choose_mode(:solo)
  for shape in Shape.all {
    tab.click(shape.label)
    by_pointer.pick_up(Tool { ..by_pointer.tool, shape })
    tab.key_down("x")
    by_pointer.touch(place)
    for _ in 0..3 {
      tab.key_repeat("x")
      press(tab, ". right")
      place += 1
      by_pointer.inch()
      by_pointer.drag(place)
    }

    tab.key_up("x")
    by_pointer.lift()
  }

  press(tab, ".", times: 330)
  expect records_in(tab, [json.encode(by_pointer.follicle.history)]).size == 1
}

test "a key that's still down when the player leaves the window paints no more" with test_tabs {
  set_time_limit(2m)
  tab = open_tab("/")
  click_each(tab, ["Solo", "Brush", "Small", "Red"])
  tab.press("right")
  tab.key_down("x")
  tab.hide()
  tab.show()
  press(tab, ".", times: 330)
  expect records_in(tab, [json.encode([script.paint(0, :small, :red, :brush, out: 1)])]).size == 1
}
