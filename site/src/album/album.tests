// Saving feathers on the page, and finding them again.
import json
import test_tabs { open_tab }
import ../rules/follicle { Cue }
import ../rules/script
import ../support/choosing { own_lines }
import ../support/looking { run_for, seen_at }
import ../support/playing { click_often, open_plate, press }
import ../support/storing {
  album_of, finish_hungry_at, hungry_at, open_with_album, open_with_fifteen, record_of, records_in,
  save_failed, saved_in, store_album, store_record,
}

with test_tabs

test "a feather is saved once, and the bird's aren't saved" {
  set_time_limit(2m)
  tab = open_tab("/")
  click_often(tab, "One moment", 330 - 72)
  expect tab.is_disabled("One moment")

  // It's too late to take over a feather that's finished.
  tab.click("Feast")
  expect saved_in(tab).is_empty()

  finish_hungry_at(tab, 50)
  press(tab, ". r s p .")
  tab.reload()
  expect saved_in(tab) == [hungry_at(50)]
}

test "the newest fifteen feathers are saved, however many there were" {
  set_time_limit(2m)
  before = List.filled_by(each(14, 15, 20), hungry_at)
  tab = open_tab("/")
  for number, text in before { store_record(tab, number, text) }
  tab.reload()
  finish_hungry_at(tab, 50)
  expect records_in(tab, before + [hungry_at(50)]) == before[before.size - 14..] + [hungry_at(50)]
}

// A brush that's kept moving at the Slow pace makes about this many dabs.
const scribble: List<Cue> =
  List.filled_by(6090, dab => script.paint(dab / 22, :small, :red, :brush, out: dab % 48))

test "eight scribbled feathers leave room for a ninth" {
  set_time_limit(8m)
  tab = open_with_album(album_of(List.filled(8, json.encode(scribble))))
  tab.click("Solo")
  tab.press("right")
  press(tab, "x", times: 60)
  press(tab, ".", times: 330)
  expect tab.is_disabled("One moment") and not tab.is_visible(save_failed)
}

const black_wash = script.paint(0, :small, :black, :wash, out: 1)

test "a feather that was saved with a hungry spell is still in the fan" {
  set_time_limit(8m)
  tab = open_plate()
  expect seen_at(tab, 712.0, 275.0) == :paper
  saved = album_of([json.encode([black_wash, script.feed(60, :hungry)])])
  tab.store(:local, "feathers", saved)
  tab.reload()
  run_for(tab, 300ms)
  expect seen_at(tab, 712.0, 275.0) == :pigment(:black)
  expect tab.stored(:local, "feathers") == saved
}

// ## Damaged saves

test "a feather that was saved beside a damaged one is still in the fan" {
  set_time_limit(8m)
  tab = open_plate()
  store_album(tab, [hungry_at(999), json.encode([black_wash])])
  tab.reload()
  run_for(tab, 300ms)
  expect seen_at(tab, 712.0, 275.0) == :pigment(:black)
}

test "one unreadable feather doesn't cost the player the others" {
  set_time_limit(2m)
  damaged = album_of([hungry_at(999), hungry_at(9)])
  tab = open_with_album(damaged)
  expect tab.stored(:local, "feathers") == damaged
  finish_hungry_at(tab, 50)
  expect saved_in(tab) == [9, 50].map(hungry_at)
  expect tab.stored(:local, "feathers") == damaged
}

test "a record that can't be read is left alone, and so are the others" {
  set_time_limit(2m)
  (tab, damaged) = (open_tab("/"), record_of(1, hungry_at(999), none))
  tab.store_file("feathers/1-0", damaged.bytes)
  store_record(tab, 2, hungry_at(60))
  tab.reload()
  finish_hungry_at(tab, 50)
  expect saved_in(tab) == [60, 50].map(hungry_at)
  expect tab.stored_file("feathers/1-0")?.text() == damaged
}

test "a save that isn't an album at all is left alone, and new feathers are saved" {
  set_time_limit(2m)
  damaged = each(`{"feathers":[[{"mom`, `{"feathers":7}`)
  tab = open_with_album(damaged)
  finish_hungry_at(tab, 50)
  expect saved_in(tab) == [hungry_at(50)]
  expect tab.stored(:local, "feathers") == damaged
}

test "a star that can't be read is left alone, and its feather is still there" {
  set_time_limit(8m)
  tab = open_with_fifteen(:targeted)
  before = own_lines(tab, 15)
  tab.store_file("stars/3-0", `{"key":"3-0","num`.bytes)
  tab.reload()
  expect own_lines(tab, 15) == before and tab.stored_file("stars/3-0") is not none
}
