// Two tabs that save feathers and stars in the same browser.
import test_tabs { open_tab }
import ../support/choosing {
  choose_own, keep_hungry_jay, lasting_lines, own_lines, press_on_own, starred,
}
import ../support/playing { click_each, line, open_quietly }
import ../support/storing {
  album_of, finish_hungry_at, hungry_at, nearly_finish, open_with_album, open_with_fifteen,
  saved_in,
}

with test_tabs

test "two tabs that finish together keep each other's feathers" {
  set_time_limit(2m)
  (first, second) = (open_with_album(album_of([hungry_at(9)])), open_tab("/"))
  nearly_finish(first, 50)
  nearly_finish(second, 60)
  for tab in [second, first] { tab.click("One moment") }
  expect saved_in(first) == [9, 60, 50].map(hungry_at)
}

test "a save by a tab that still has the older page isn't overwritten" {
  set_time_limit(2m)
  tab = open_with_album(album_of([hungry_at(9)]))
  tab.store(:local, "feathers", album_of([9, 60].map(hungry_at)), is_heard: false)
  finish_hungry_at(tab, 50)
  expect saved_in(tab) == [9, 60, 50].map(hungry_at)
}

test "a tab hears of another's star, and keeps that feather when it makes room" {
  set_time_limit(8m)
  (first, second) = (open_with_fifteen(:targeted), open_quietly())
  before = own_lines(first, 15)
  press_on_own(first, 0, "Star")
  newest = keep_hungry_jay(second, 0)
  expect lasting_lines(second, 15) == [starred(before[0])] + before[2..] + [newest]
  press_on_own(second, 0, "Unstar")
  expect line(first) == before[0]
}

test "a star saves a feather that another tab has dropped, whenever that tab's save lands" {
  set_time_limit(8m)
  (first, second) = (open_with_fifteen(:targeted), open_quietly())
  before = own_lines(first, 15)
  for name in ["Star", "Unstar"] { press_on_own(first, 0, name) }
  second.set_storage_full(each(false, true))
  p = keep_hungry_jay(second, 0)
  second.set_storage_full(false)
  press_on_own(first, 0, "Star")
  q = keep_hungry_jay(second, 1)
  first.reload()
  expect own_lines(first, 15) == [starred(before[0])] + before[3..] + [p, q]
}

test "a feather that another tab had dropped stays after unstarring, until its turn comes" {
  set_time_limit(12m)
  (first, second) = (open_with_fifteen(:targeted), open_quietly())
  before = own_lines(first, 15)
  others = before[2..] + [keep_hungry_jay(second, 0)]
  press_on_own(first, 0, "Star")
  first.reload()
  expect own_lines(first, 15) == [starred(before[0])] + others
  press_on_own(first, 0, "Unstar")
  first.reload()
  expect own_lines(first, 15) == before[..1] + others
  q = keep_hungry_jay(first, 1)
  expect lasting_lines(first, 15) == others + [q]
}

test "a fifteenth star, from a tab that hadn't heard of the fourteenth, stays saved until there's room" {
  set_time_limit(8m)
  (first, second) = (open_with_fifteen(:targeted), open_quietly())
  before = own_lines(first, 15).map(starred)
  choose_own(first, -1)
  for _ in 0..13 { click_each(first, ["Newer feather", "Star"]) }
  first.set_storage_full(true)
  click_each(first, ["Newer feather", "Star"])
  first.set_storage_full(false)
  press_on_own(second, 14, "Star")
  newest = keep_hungry_jay(first, 0).replace("Rework", "All 14 stars are in use. Rework")
  expect lasting_lines(first, 15) == before[..14] + [newest]
  press_on_own(first, 0, "Unstar")
  first.reload()
  expect own_lines(first, 15) == before[1..] + [newest]
}
