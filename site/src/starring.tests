// Starring feathers on the page, and finding them again on a later visit.
import json
import random
import test_tabs { BrowserTab }
import ./rules/pulse { Pigment }
import ./rules/script
import ./support/choosing {
  choose_own, is_jay_drawn_starred, keep_hungry_jay, keep_late_jay, lasting_lines, late_jay,
  own_lines, press_on_own, starred, starred_jay,
}
import ./support/looking { run_for, wears_star }
import ./support/playing {
  click_each, click_often, is_pressed, line, open_quietly, score, wait_until_finished,
}
import ./support/storing { Form, open_with_fifteen, store_album }

with test_tabs

test "a star is given, lasts through a reload, and is taken off again" {
  set_time_limit(8m)
  tab = open_quietly()
  keep_late_jay(tab)
  choose_own(tab, 0)
  expect line(tab) == late_jay
  tab.click("Star")
  expect line(tab) == starred_jay and is_pressed(tab, "Fan")
  expect is_jay_drawn_starred(tab)
  tab.reload()
  expect own_lines(tab, 1) == [starred_jay]
  press_on_own(tab, 0, "Unstar")
  expect line(tab) == late_jay and not is_jay_drawn_starred(tab)
  tab.reload()
  expect own_lines(tab, 1) == [late_jay]
}

test "a feather that's reworked from a starred one has no star" {
  set_time_limit(8m)
  tab = open_quietly()
  keep_late_jay(tab)
  press_on_own(tab, 0, "Star")
  click_each(tab, ["Rework", "Medium black bar, moment 30"])
  click_often(tab, "Earlier", 5)
  tab.click("Keep")
  expect lasting_lines(tab, 2) == [starred_jay, "Yours, for the Eurasian jay, at 100%. Rework Star"]
}

test "two feathers with the same moves are starred separately" {
  set_time_limit(8m)
  tab = open_quietly()
  for _ in 0..2 { keep_late_jay(tab) }
  press_on_own(tab, 1, "Star")
  expect lasting_lines(tab, 2) == [late_jay, starred_jay]
}

test "starring a feather leaves an open rework as it was" {
  set_time_limit(8m)
  tab = open_quietly()
  keep_late_jay(tab)
  tab.click("Fan")
  click_often(tab, "Newer feather", 4)
  click_each(tab, ["Rework", "Medium gold eye, moment 49", "Turn clockwise"])
  expect score(tab) == "96% match"
  press_on_own(tab, 0, "Star")
  expect line(tab) == starred_jay
  tab.click("Fan")
  expect score(tab) == "96% match" and tab.is_visible("Great argus")
  tab.click("Undo")
  expect score(tab) == "100% match"
}

test "a star shows on every pigment, spread or folded, and on no other feather" {
  set_time_limit(8m)
  tab = open_quietly()
  washes = Pigment.all.map(pigment => json.encode([script.paint(0, :small, pigment, :wash)]))
  store_album(tab, washes + washes)
  tab.reload()
  choose_own(tab, -1)
  for _ in 0..7 { click_each(tab, ["Newer feather", "Star"]) }
  for spread in [0, 1] {
    tab.click("Fan")
    run_for(tab, 1500ms)
    expect [4, 5, 6, 7, 8, 9, 10, 11, 12, 15].filter(
      index => wears_star(tab, index, 19, spread: F32(spread))
    ) == [5, 6, 7, 8, 9, 10, 11]
    tab.set_gpu_drawing(false)
  }
}

// ## Making room

// The first move of one of the player's feathers, which tells the older ones apart.
fn first_move_of(tab: BrowserTab, index: Int) -> Text {
  press_on_own(tab, index, "Rework")
  tab.click("Next move")
  line(tab)
}

test "the oldest without a star makes room, and unstarring removes nothing, however they were saved" {
  set_time_limit(12m)
  form = each(Form.targeted, Form.album)
  tab = open_with_fifteen(form)
  first = own_lines(tab, 15)
  expect Set.of(first).size == (if form == :targeted { 15 } else { 1 })
  (a, c) = (first[0], first[2])
  for index in [0, 2] { press_on_own(tab, index, "Star") }
  p = keep_hungry_jay(tab, 0)
  expect own_lines(tab, 15) == [starred(a), starred(c)] + first[3..] + [p]
  q = keep_hungry_jay(tab, 1)
  expect lasting_lines(tab, 15) == [starred(a), starred(c)] + first[4..] + [p, q]

  press_on_own(tab, 0, "Unstar")
  expect lasting_lines(tab, 15) == [a, starred(c)] + first[4..] + [p, q]
  expect [0, 1, 2].map(index => first_move_of(tab, index))
    == [1, 3, 5].map(it => "Lean, moment {it}")

  click_each(tab, ["Start over", "Fast", "Grow"])
  wait_until_finished(tab)
  lines = lasting_lines(tab, 15)
  expect lines[..14] == [starred(c)] + first[4..] + [p, q] and lines[14].starts_with("Yours, for")
  expect [0, 1].map(index => first_move_of(tab, index)) == [3, 5].map(it => "Lean, moment {it}")
}

test "a starred feather from either older form outlasts sixteen new ones" {
  set_time_limit(12m)
  tab = open_with_fifteen(each(Form.album, Form.untargeted))
  before = (tab.stored(:local, "feathers"), tab.stored_file("feathers/0-0")?.text())
  press_on_own(tab, 0, "Star")
  newer = List.filled_by(16, turn => {
    words = keep_hungry_jay(tab, turn)
    if turn is 0 | 15 { tab.reload() }
    words
  })

  expect Set.of(newer).size == 16
  expect own_lines(tab, 15) == ["Yours, from an older save. Starred. Rework Unstar"] + newer[2..]
  expect first_move_of(tab, 0) == "Lean, moment 1"
  expect (tab.stored(:local, "feathers"), tab.stored_file("feathers/0-0")?.text()) == before
}

test "with fourteen starred, Star is disabled and says why, and a new feather still joins" {
  set_time_limit(8m)
  tab = open_with_fifteen(:targeted)
  first = own_lines(tab, 15)
  choose_own(tab, 0)
  for _ in 0..14 { click_each(tab, ["Newer feather", "Star"]) }
  choose_own(tab, 0)
  refused = "All 14 stars are in use. Rework"
  expect line(tab) == first[0].replace("Rework", refused) and tab.is_disabled("Star")

  newest = keep_hungry_jay(tab, 0)
  expect lasting_lines(tab, 15) == first[1..].map(starred) + [newest.replace("Rework", refused)]
  press_on_own(tab, 3, "Unstar")
  press_on_own(tab, 14, "Star")
  expect line(tab) == starred(newest)
}
