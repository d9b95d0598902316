import json
import test_tabs { open_tab }
import ../rules/follicle { Cue }
import ../support/playing { click_each, press }
import ../support/storing { records_in }

// The proof that a player can make any move stops at the game, so this goes on to the controls.
test "each control makes the move that it names, at any place on the ring" with test_tabs {
  set_time_limit(2m)
  tab = open_tab("/")
  tab.click("Solo")
  var expected = List<Cue>(), is_mirrored = true
  for moment in 0..96 {
    (shape, breadth) = (Shape.all[moment % 6], Breadth.all[moment / 6 % 3])
    (pigment, feeding) = (Pigment.all[moment % 7], Feeding.all[moment % 4])
    if moment % 5 == 0 {
      tab.click("Both sides")
      is_mirrored = not is_mirrored
    }

    click_each(tab, [shape.label, breadth.label, pigment.label, feeding.label])

    // The aim starts at the shaft, and goes once round the ring.
    press(tab, "right x .")
    held = Tool { shape, breadth, pigment, is_mirrored }
    expected.push(Cue { moment, move: :feed(feeding) })
    expected.push(Cue { moment, move: :paint(held, (49 + moment) % 96) })
  }

  press(tab, ".", times: 330 - 96)
  expect records_in(tab, [json.encode(expected)]).size == 1
}
