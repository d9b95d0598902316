// Saves that fail. A page test can't have a read refused, so test/refused_storage.py does that.
import random
import test_tabs { open_tab }
import ../support/choosing {
  keep_hungry_jay, keep_late_jay, lasting_lines, late_jay, own_lines, press_on_own, starred,
  starred_jay,
}
import ../support/playing { line, open_quietly, press }
import ../support/storing {
  album_of, finish_hungry_at, hungry_at, open_with_album, open_with_fifteen, save_failed, saved_in,
}

with test_tabs

// ## Feathers

test "a save that fails says so, loses nothing, and is made good by the next" {
  set_time_limit(2m)
  tab = open_with_album(album_of([hungry_at(9)]))
  tab.set_storage_full(true)
  finish_hungry_at(tab, 50)
  expect tab.is_visible(save_failed)
  expect saved_in(tab) == [hungry_at(9)]

  tab.set_storage_full(false)
  finish_hungry_at(tab, 60)
  expect not tab.is_visible(save_failed)
  expect saved_in(tab) == [9, 50, 60].map(hungry_at)
}

test "the browser asks before an unsaved feather is left behind, and not otherwise" {
  set_time_limit(2m)
  (tab, is_full) = (open_tab("/"), each(false, true))
  tab.set_storage_full(is_full)
  finish_hungry_at(tab, 50)
  tab.reload()
  expect tab.browser_messages().has("Leave site?") == is_full
}

test "a tab whose save failed catches up, even once another has saved" {
  set_time_limit(8m)
  (first, second) = (open_with_album(album_of([hungry_at(9)])), open_tab("/"))
  first.set_storage_full(true)
  finish_hungry_at(first, 50)
  first.set_storage_full(false)
  finish_hungry_at(second, 60)
  expect first.is_visible(save_failed) and not second.is_visible(save_failed)

  finish_hungry_at(first, 70)
  expect not first.is_visible(save_failed)
  first.reload()
  finish_hungry_at(first, 80)
  expect saved_in(first).sorted() == [9, 50, 60, 70, 80].map(hungry_at).sorted()
}

test "whichever saves fail in two tabs, each tab's next save leaves no feather unsaved" {
  set_time_limit(8m)
  tabs = [open_tab("/"), open_tab("/")]
  for turn, is_full in [each(false, true), each(false, true), false, false] {
    tab = tabs[turn % 2]
    tab.set_storage_full(is_full)
    finish_hungry_at(tab, 50 + 10 * turn)
    expect tab.is_visible(save_failed) == is_full
  }

  expect saved_in(tabs[0]).sorted() == [50, 60, 70, 80].map(hungry_at)
}

// ## Stars and the notice

test "a star or a feather that can't be saved says so, and the next save of either makes it good" {
  set_time_limit(8m)
  tab = open_quietly()
  keep_late_jay(tab)
  is_star_first = each(true, false)
  for is_full in [true, false] {
    tab.set_storage_full(is_full)
    if is_full == is_star_first {
      press_on_own(tab, 0, "Star")
      tab.click("Fan")
    } else {
      keep_late_jay(tab)
    }

    expect tab.is_visible(save_failed) == is_full
  }

  expect lasting_lines(tab, 2) == [starred_jay, late_jay]
  expect not tab.browser_messages().has("Leave site?")
}

test "a star that can't be saved shows only in its own tab, and is gone after a reload" {
  set_time_limit(8m)
  first = open_quietly()
  keep_late_jay(first)
  second = open_quietly()
  first.set_storage_full(true)
  press_on_own(first, 0, "Star")
  expect line(first) == starred_jay and first.is_visible(save_failed)
  expect own_lines(second, 1) == [late_jay] and not second.is_visible(save_failed)
  first.reload()
  expect first.browser_messages().has("Leave site?") and own_lines(first, 1) == [late_jay]
}

test "each feather or star that can't be saved brings back the notice that was dismissed" {
  set_time_limit(8m)
  tab = open_quietly()
  tab.set_storage_full(true)
  var lines = List<Text>()
  for turn in 0..4 {
    if turn < 2 {
      lines.push(keep_hungry_jay(tab, turn))
    } else {
      press_on_own(tab, turn - 2, "Star")
    }

    expect tab.is_visible(save_failed)
    tab.click("Dismiss")
    expect not tab.is_visible(save_failed)
  }

  tab.set_storage_full(false)
  third = keep_hungry_jay(tab, 2)
  expect not tab.is_visible(save_failed)
  expect lasting_lines(tab, 3) == lines.map(starred) + [third]
}

test "whatever failed or was dismissed before, a change leaves one notice if it's unsaved, or none" {
  set_time_limit(12m)
  tab = open_with_fifteen(:targeted)
  var draw = random.new(1)
  for turn in 0..40 {
    (is_full, is_feather) = (draw.below(3) > 0, draw.below(3) == 0)
    may_show = is_full or tab.is_visible(save_failed)
    tab.set_storage_full(is_full)
    always(
      () => may_show or not tab.is_visible(save_failed),
      () => {
        if is_feather { _ = keep_hungry_jay(tab, turn % 20) } else { press(tab, "f left g f") }
      },
    )

    expect tab.screen().lines().count(it => it.contains(save_failed))
      == (if is_full { 1 } else { 0 })
    if is_full and draw.below(3) > 0 { tab.click("Dismiss") }
  }
}
