import ../rules/fan { Attempt, Fan, Keepsake }
import ../rules/follicle { Cue }
import ../rules/game { Game }
import ../rules/script
import ./forms { FeatherRecord, OldAlbum, StarRecord }

fn attempts_in(stored: Stored) -> List<Attempt> {
  Roster(stored).feathers.map(it => it.attempt.value)
}

test "an older page's feathers come first, and then the rest by their numbers" {
  all: List<List<Cue>> = List.filled_by(4, moment => [script.feed(moment, :lean)])
  later = [
    FeatherRecord { number: 10, moves: all[3], target: 7 },
    FeatherRecord { number: 9, moves: all[2] },
  ]
  records = Map.of(later, it => (it.key(), it))
  found = attempts_in(Stored(OldAlbum { feathers: all[..2] }.saved(), records, []))
  expect found.map(it => it.moves) == all
  expect found.map(it => it.target) == [none, none, none, some(7)]
}

test "a starred feather of the old album is found once, even after an older page drops its first" {
  all: List<List<Cue>> = List.filled_by(16, moment => [script.feed(moment, :lean)])
  index = each(0, 7)
  star = StarRecord(OldAlbum { feathers: all[..15] }.saved()[index], true, none)
  found = attempts_in(Stored(OldAlbum { feathers: all[1..] }.saved(), Map(), [star]))
  expect found.size == 15 and found.count(it => it.moves == all[index]) == 1
  expect found.filter(it => it.is_starred).map(it => it.moves) == [all[index]]
}

type Count = Int where 0 <= it <= 17
type Step = finish | toggle(Count)

fn lean_at(moment: Int) -> List<Cue> { [script.feed(moment % 5, :lean)] }

fn fan_from(saved: [Saved]) -> Fan {
  var made = Fan()
  for it in saved { made.add(:player, it.attempt) }
  made
}

// The two Maps stand for the records, and some of the feathers have the same moves. Each run is
// saved both as today's page does it, and as an earlier one did, whose stars had no `gone`.
test "after any steps, a new visit would find the fan as it is, however the saves are mixed" (
  in_album: Count,
  in_records: Count,
  steps: List<Step>,
) {
  is_today = each(true, false)
  oldest = OldAlbum { feathers: List.filled_by(in_album, lean_at) }.saved()
  var records = Map.of(
    List.filled_by(in_records, it => FeatherRecord { number: it, moves: lean_at(it) }),
    it => (it.key(), it),
  )
  var stars = Map<Text, StarRecord>(), number = Size(in_records)
  var shown = fan_from(Roster(Stored(oldest, records, [])).feathers)
  for step in steps {
    roster = Roster(Stored(oldest, records, stars.values()))
    match step {
      :finish => {
        Departure { leaving, gone } = roster.before_new_feather(true)
        records.retain((key, _) => not (if is_today { gone } else { leaving }).has(key))
        stars.retain((key, _) => not leaving.has(key))
        record = FeatherRecord { number, moves: lean_at(number), target: number }
        records[record.key()] = record
        number += 1
        shown.add(:player, Attempt { moves: record.moves, target: record.target })
      }
      :toggle(index) => {
        Keepsake { serial, attempt, .. } = shown.kept.get(index) else continue
        shown.set_star(serial, not attempt.is_starred)
        feather = roster.feathers[fan_from(roster.feathers).kept[index].serial]
        Departure { leaving, gone } = roster.before_star()
        if is_today { stars.retain((key, _) => not leaving.has(key)) }
        is_starred = shown.kept[index].attempt.is_starred
        stars[feather.key] = StarRecord(feather, is_starred, if is_today { gone } else { none })
      }
    }

    visit = fan_from(Roster(Stored(oldest, records, stars.values())).feathers)
    expect visit.kept.map(it => it.attempt) == shown.kept.map(it => it.attempt)
  }
}

test "the unstarred feathers that count as left out are those that a new visit leaves out" {
  set_time_limit(2m)
  (count, first) = (each(0, 1, 14, 15, 16), each(0, 1, 2))
  held = List.filled_by(17, number => Saved {
    key: "{number}",
    number,
    attempt: Frozen.of(Attempt {
      moves: [],
      target: number,
      is_starred: first <= number < first + count,
    }),
  })

  shown = Game(earlier: held.map(it => it.attempt.value)).fan.kept[5..].map(it => it.attempt.target)
  expect left_out(held)
    == held.filter(it => not it.attempt.is_starred and not shown.has(it.attempt.target))
}
