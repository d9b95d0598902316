import test_tabs { BrowserTab, open_tab }
import ./rules/birds { Bird }
import ./rules/fan { Fan, Keepsake }
import ./rules/game { Game }
import ./rules/script
import ./support/playing { click_often, press }
import ./support/storing {
  album_of, finish_hungry_at, hungry_at, nearly_finish, open_with_album, record_of, records_in,
  save_failed, store_record,
}

// The feathers that the browser holds, from the oldest to the newest.
fn saved_in(tab: BrowserTab) -> List<Text> {
  album = read_album(tab.stored(:local, "feathers") else "") else Album {}
  candidates = [50, 60, 70, 80].map(hungry_at) + [json.encode(Bird.peacock.script())]
  album.feathers.map(moves => json.encode(moves)) + records_in(tab, candidates)
}

test "a feather is saved once, and the bird's aren't saved" with test_tabs {
  set_time_limit(2m)
  tab = open_tab("/")
  click_often(tab, "One moment", 330 - 72)
  expect tab.is_disabled("One moment")

  // It's too late to take over a feather that's finished.
  tab.click("Feast")
  expect saved_in(tab).is_empty()

  finish_hungry_at(tab, 50)
  press(tab, ". r s p .")
  tab.reload()
  expect saved_in(tab) == [hungry_at(50)]
}

test "the newest fifteen feathers are saved, however many there were" with test_tabs {
  set_time_limit(2m)
  before = List.filled_by(each(14, 15, 20), hungry_at)
  tab = open_tab("/")
  for number, text in before { store_record(tab, number, text) }
  tab.reload()
  finish_hungry_at(tab, 50)
  expect records_in(tab, before + [hungry_at(50)]) == before[before.size - 14..] + [hungry_at(50)]
}

test "an older page's feathers come first, and then the rest by their numbers" {
  all: List<List<Cue>> = List.filled_by(4, moment => [script.feed(moment, :lean)])
  later = [Entry { number: 10, moves: all[3], target: 7 }, Entry { number: 9, moves: all[2] }]
  records = Map.of(later, it => (it.key(), it))
  found = oldest_first(Album { feathers: all[..2] }.saved(), records, []).map(it => it.attempt)
  expect found.map(it => it.moves) == all
  expect found.map(it => it.target) == [none, none, none, some(7)]
}

test "a starred feather of the old album is found once, even after an older page drops its first" {
  all: List<List<Cue>> = List.filled_by(16, moment => [script.feed(moment, :lean)])
  index = each(0, 7)
  card = Album { feathers: all[..15] }.saved()[index].card
  star = Star {
    key: card.key,
    number: card.number,
    moves: all[index],
    target: none,
    is_starred: true,
  }

  found = oldest_first(Album { feathers: all[1..] }.saved(), Map(), [star]).map(it => it.attempt)
  expect found.size == 15 and found.count(it => it.moves == all[index]) == 1
  expect found.filter(it => it.is_starred).map(it => it.moves) == [all[index]]
}

test "two feathers of the old album that have the same moves have different keys" {
  twins = Album { feathers: List.filled(2, Bird.jay.script()) }.saved()
  expect twins[0].card.key != twins[1].card.key
}

type Count = Int where 0 <= it <= 17
type Step = finish | toggle(Count)

fn lean_at(moment: Int) -> List<Cue> { [script.feed(moment % 5, :lean)] }

fn fan_from(saved: [Saved]) -> Fan {
  var made = Fan()
  for it in saved { made.add(:player, it.attempt) }
  made
}

// The two Maps stand for the records. Some of the feathers have the same moves.
test "after any steps, a new visit would find the fan as it is, however the saves are mixed" (
  in_album: Count,
  in_records: Count,
  steps: List<Step>,
) {
  oldest = Album { feathers: List.filled_by(in_album, lean_at) }.saved()
  var later = Map.of(
    List.filled_by(in_records, it => Entry { number: it, moves: lean_at(it) }),
    it => (it.key(), it),
  )
  var marked = Map<Text, Star>(), number = Size(in_records)
  var shown = fan_from(oldest_first(oldest, later, []))
  for step in steps {
    held = oldest_first(oldest, later, marked.values())
    match step {
      :finish => {
        for gone in crowded_out(held) {
          _ = later.swap_remove(gone.card.key)
          _ = marked.swap_remove(gone.card.key)
        }

        entry = Entry { number, moves: lean_at(number), target: number }
        later[entry.key()] = entry
        number += 1
        shown.add(:player, Attempt { moves: entry.moves, target: entry.target })
      }
      :toggle(index) => {
        Keepsake { serial, attempt, .. } = shown.kept.get(index) else continue
        shown.set_star(serial, not attempt.is_starred)
        card = held[fan_from(held).kept[index].serial].card
        Attempt { moves, target, is_starred } = shown.kept[index].attempt
        marked[card.key] = Star { key: card.key, number: card.number, moves, target, is_starred }
      }
    }

    expect fan_from(oldest_first(oldest, later, marked.values())).kept.map(it => it.attempt)
      == shown.kept.map(it => it.attempt)
  }
}

test "moves are spelled as they always have been" {
  wash = `{"paint":[{"shape":"wash","breadth":"small","pigment":"black","is_mirrored":true},49]}`
  text = `[{"moment":0,"move":` + wash + `},{"moment":60,"move":{"feed":"hungry"}}]`
  moves: List<Cue> = [script.paint(0, :small, :black, :wash, out: 1), script.feed(60, :hungry)]
  expect json.encode(moves) == text and read_album(album_of([text])) == Album { feathers: [moves] }
}

test "a record from before targets were saved still reads, and has none" {
  expect json.decode<Entry>(record_of(3, hungry_at(9), none))
    == Entry { number: 3, moves: [script.feed(9, :hungry)], target: none }
}

test "a star from before stars said what had gone still reads" {
  text = `{"key":"3-0","number":3,"moves":[],"target":2,"is_starred":true}`
  expect json.decode<Star>(text)
    == Star { key: "3-0", number: 3, moves: [], target: 2, is_starred: true, gone: none }
}

test "the unstarred feathers that count as left out are those that a new visit leaves out" {
  set_time_limit(2m)
  (count, first) = (each(0, 1, 14, 15, 16), each(0, 1, 2))
  held = List.filled_by(17, number => Saved {
    card: Card { key: "{number}", number },
    attempt: Attempt { moves: [], target: number, is_starred: first <= number < first + count },
  })

  shown = Game(earlier: held.map(it => it.attempt)).fan.kept[5..].map(it => it.attempt.target)
  expect left_out(held)
    == held.filter(it => not it.attempt.is_starred and not shown.has(it.attempt.target))
}

test "a save that fails says so, loses nothing, and is made good by the next" with test_tabs {
  set_time_limit(2m)
  tab = open_with_album(album_of([hungry_at(9)]))
  tab.set_storage_full(true)
  finish_hungry_at(tab, 50)
  expect tab.is_visible(save_failed)
  expect saved_in(tab) == [hungry_at(9)]

  tab.set_storage_full(false)
  finish_hungry_at(tab, 60)
  expect not tab.is_visible(save_failed)
  expect saved_in(tab) == [9, 50, 60].map(hungry_at)
}

test "the browser asks before an unsaved feather is left behind, and not otherwise" with test_tabs {
  set_time_limit(2m)
  (tab, is_full) = (open_tab("/"), each(false, true))
  tab.set_storage_full(is_full)
  finish_hungry_at(tab, 50)
  tab.reload()
  expect tab.browser_messages().has("Leave site?") == is_full
}

test "two tabs that finish together keep each other's feathers" with test_tabs {
  set_time_limit(2m)
  (first, second) = (open_with_album(album_of([hungry_at(9)])), open_tab("/"))
  nearly_finish(first, 50)
  nearly_finish(second, 60)
  for tab in [second, first] { tab.click("One moment") }
  expect saved_in(first) == [9, 60, 50].map(hungry_at)
}

test "a save by a tab that still has the older page isn't overwritten" with test_tabs {
  set_time_limit(2m)
  tab = open_with_album(album_of([hungry_at(9)]))
  tab.store(:local, "feathers", album_of([9, 60].map(hungry_at)), is_heard: false)
  finish_hungry_at(tab, 50)
  expect saved_in(tab) == [9, 60, 50].map(hungry_at)
}

test "a tab whose save failed catches up, even once another has saved" with test_tabs {
  set_time_limit(8m)
  (first, second) = (open_with_album(album_of([hungry_at(9)])), open_tab("/"))
  first.set_storage_full(true)
  finish_hungry_at(first, 50)
  first.set_storage_full(false)
  finish_hungry_at(second, 60)
  expect first.is_visible(save_failed) and not second.is_visible(save_failed)

  finish_hungry_at(first, 70)
  expect not first.is_visible(save_failed)
  first.reload()
  finish_hungry_at(first, 80)
  expect saved_in(first).sorted() == [9, 50, 60, 70, 80].map(hungry_at).sorted()
}

test "whichever saves fail in two tabs, each tab's next save leaves no feather unsaved"
    with test_tabs {
  set_time_limit(8m)
  tabs = [open_tab("/"), open_tab("/")]
  for turn, is_full in [each(false, true), each(false, true), false, false] {
    tab = tabs[turn % 2]
    tab.set_storage_full(is_full)
    finish_hungry_at(tab, 50 + 10 * turn)
    expect tab.is_visible(save_failed) == is_full
  }

  expect saved_in(tabs[0]).sorted() == [50, 60, 70, 80].map(hungry_at)
}

// A brush that's kept moving at the Slow pace makes about this many dabs.
const scribble: List<Cue> =
  List.filled_by(6090, dab => script.paint(dab / 22, :small, :red, :brush, out: dab % 48))

test "eight scribbled feathers leave room for a ninth" with test_tabs {
  set_time_limit(8m)
  tab = open_with_album(album_of(List.filled(8, json.encode(scribble))))
  tab.click("Solo")
  tab.press("right")
  press(tab, "x", times: 60)
  press(tab, ".", times: 330)
  expect tab.is_disabled("One moment") and not tab.is_visible(save_failed)
}

test "one unreadable feather doesn't cost the player the others" with test_tabs {
  set_time_limit(2m)
  damaged = album_of([hungry_at(999), hungry_at(9)])
  tab = open_with_album(damaged)
  expect tab.stored(:local, "feathers") == damaged
  finish_hungry_at(tab, 50)
  expect saved_in(tab) == [9, 50].map(hungry_at)
  expect tab.stored(:local, "feathers") == damaged
}

test "a record that can't be read is left alone, and so are the others" with test_tabs {
  set_time_limit(2m)
  (tab, damaged) = (open_tab("/"), record_of(1, hungry_at(999), none))
  tab.store_file("feathers/1-0", damaged.bytes)
  store_record(tab, 2, hungry_at(60))
  tab.reload()
  finish_hungry_at(tab, 50)
  expect saved_in(tab) == [60, 50].map(hungry_at)
  expect tab.stored_file("feathers/1-0")?.text() == damaged
}

test "a save that isn't an album at all is left alone, and new feathers are saved" with test_tabs {
  set_time_limit(2m)
  damaged = each(`{"feathers":[[{"mom`, `{"feathers":7}`)
  tab = open_with_album(damaged)
  finish_hungry_at(tab, 50)
  expect saved_in(tab) == [hungry_at(50)]
  expect tab.stored(:local, "feathers") == damaged
}

const bad_feathers: List<Text> = [
  hungry_at(-1),
  hungry_at(330),
  `[{"moment":1,"move":{"feed":"fed"}},{"moment":2,"move":{"feed":"brunch"}}]`,
  `[{"moment":1,"move":{"paint":[{"shape":"bar","breadth":"small","pigment":"red"},96]}}]`,
  `[{"moment":1,"move":{"paint":[{"shape":"star","breadth":"small","pigment":"red"},9]}}]`,
  `[{"moment":1,"moment":2,"move":{"feed":"fed"}}]`,
  `[{"moment":1e999,"move":{"feed":"fed"}}]`,
  `[{"moment":1}]`,
  "null",
  `"feather"`,
  "[".repeat(200) + "]".repeat(200),
]

test "whatever is wrong with a feather, and wherever it lies, just that one is left out" (
  good: List<List<Cue>>,
  at: u8,
) {
  for bad in bad_feathers {
    var texts = good.map(moves => json.encode(moves))
    texts.insert(Int(at) % (good.size + 1), bad)
    expect read_album(album_of(texts)) == Album { feathers: good }
  }
}

test "an album reads back as it was saved" (album: Album) {
  expect read_album(json.encode(album)) == album
}

test "a save that's cut short never reads as a different album" {
  whole = album_of([hungry_at(9), hungry_at(50)])
  for size in 0..whole.size { expect read_album(whole[..size]) is none }
}
