import json
import test_tabs { open_tab }
import ../rules/follicle { Cue }
import ../rules/script
import ../support/playing { click_often, press }
import ../support/storing {
  album_of, finish_hungry_at, hungry_at, nearly_finish, open_with_album, record_of, records_in,
  save_failed, saved_in, store_record,
}

with test_tabs

test "a feather is saved once, and the bird's aren't saved" {
  set_time_limit(2m)
  tab = open_tab("/")
  click_often(tab, "One moment", 330 - 72)
  expect tab.is_disabled("One moment")

  // It's too late to take over a feather that's finished.
  tab.click("Feast")
  expect saved_in(tab).is_empty()

  finish_hungry_at(tab, 50)
  press(tab, ". r s p .")
  tab.reload()
  expect saved_in(tab) == [hungry_at(50)]
}

test "the newest fifteen feathers are saved, however many there were" {
  set_time_limit(2m)
  before = List.filled_by(each(14, 15, 20), hungry_at)
  tab = open_tab("/")
  for number, text in before { store_record(tab, number, text) }
  tab.reload()
  finish_hungry_at(tab, 50)
  expect records_in(tab, before + [hungry_at(50)]) == before[before.size - 14..] + [hungry_at(50)]
}

test "a save that fails says so, loses nothing, and is made good by the next" {
  set_time_limit(2m)
  tab = open_with_album(album_of([hungry_at(9)]))
  tab.set_storage_full(true)
  finish_hungry_at(tab, 50)
  expect tab.is_visible(save_failed)
  expect saved_in(tab) == [hungry_at(9)]

  tab.set_storage_full(false)
  finish_hungry_at(tab, 60)
  expect not tab.is_visible(save_failed)
  expect saved_in(tab) == [9, 50, 60].map(hungry_at)
}

test "the browser asks before an unsaved feather is left behind, and not otherwise" {
  set_time_limit(2m)
  (tab, is_full) = (open_tab("/"), each(false, true))
  tab.set_storage_full(is_full)
  finish_hungry_at(tab, 50)
  tab.reload()
  expect tab.browser_messages().has("Leave site?") == is_full
}

test "two tabs that finish together keep each other's feathers" {
  set_time_limit(2m)
  (first, second) = (open_with_album(album_of([hungry_at(9)])), open_tab("/"))
  nearly_finish(first, 50)
  nearly_finish(second, 60)
  for tab in [second, first] { tab.click("One moment") }
  expect saved_in(first) == [9, 60, 50].map(hungry_at)
}

test "a save by a tab that still has the older page isn't overwritten" {
  set_time_limit(2m)
  tab = open_with_album(album_of([hungry_at(9)]))
  tab.store(:local, "feathers", album_of([9, 60].map(hungry_at)), is_heard: false)
  finish_hungry_at(tab, 50)
  expect saved_in(tab) == [9, 60, 50].map(hungry_at)
}

test "a tab whose save failed catches up, even once another has saved" {
  set_time_limit(8m)
  (first, second) = (open_with_album(album_of([hungry_at(9)])), open_tab("/"))
  first.set_storage_full(true)
  finish_hungry_at(first, 50)
  first.set_storage_full(false)
  finish_hungry_at(second, 60)
  expect first.is_visible(save_failed) and not second.is_visible(save_failed)

  finish_hungry_at(first, 70)
  expect not first.is_visible(save_failed)
  first.reload()
  finish_hungry_at(first, 80)
  expect saved_in(first).sorted() == [9, 50, 60, 70, 80].map(hungry_at).sorted()
}

test "whichever saves fail in two tabs, each tab's next save leaves no feather unsaved" {
  set_time_limit(8m)
  tabs = [open_tab("/"), open_tab("/")]
  for turn, is_full in [each(false, true), each(false, true), false, false] {
    tab = tabs[turn % 2]
    tab.set_storage_full(is_full)
    finish_hungry_at(tab, 50 + 10 * turn)
    expect tab.is_visible(save_failed) == is_full
  }

  expect saved_in(tabs[0]).sorted() == [50, 60, 70, 80].map(hungry_at)
}

// A brush that's kept moving at the Slow pace makes about this many dabs.
const scribble: List<Cue> =
  List.filled_by(6090, dab => script.paint(dab / 22, :small, :red, :brush, out: dab % 48))

test "eight scribbled feathers leave room for a ninth" {
  set_time_limit(8m)
  tab = open_with_album(album_of(List.filled(8, json.encode(scribble))))
  tab.click("Solo")
  tab.press("right")
  press(tab, "x", times: 60)
  press(tab, ".", times: 330)
  expect tab.is_disabled("One moment") and not tab.is_visible(save_failed)
}

test "one unreadable feather doesn't cost the player the others" {
  set_time_limit(2m)
  damaged = album_of([hungry_at(999), hungry_at(9)])
  tab = open_with_album(damaged)
  expect tab.stored(:local, "feathers") == damaged
  finish_hungry_at(tab, 50)
  expect saved_in(tab) == [9, 50].map(hungry_at)
  expect tab.stored(:local, "feathers") == damaged
}

test "a record that can't be read is left alone, and so are the others" {
  set_time_limit(2m)
  (tab, damaged) = (open_tab("/"), record_of(1, hungry_at(999), none))
  tab.store_file("feathers/1-0", damaged.bytes)
  store_record(tab, 2, hungry_at(60))
  tab.reload()
  finish_hungry_at(tab, 50)
  expect saved_in(tab) == [60, 50].map(hungry_at)
  expect tab.stored_file("feathers/1-0")?.text() == damaged
}

test "a save that isn't an album at all is left alone, and new feathers are saved" {
  set_time_limit(2m)
  damaged = each(`{"feathers":[[{"mom`, `{"feathers":7}`)
  tab = open_with_album(damaged)
  finish_hungry_at(tab, 50)
  expect saved_in(tab) == [hungry_at(50)]
  expect tab.stored(:local, "feathers") == damaged
}
