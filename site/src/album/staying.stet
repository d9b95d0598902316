// Which of the saved feathers stay, and which go to make room.
import ../rules/fan
import ./forms { Saved, Stored }

// ## Who is still here

// `feathers` has those that haven't gone, each just once, from the oldest. There may be more than
// the fan holds, and the game then chooses among them. `keys` has all those in the records and the
// old album, gone or not.
pub type Roster { pub readonly feathers: List<Saved>, keys: List<Text> }

pub fn Roster.new(stored: Stored) -> Roster {
  // A starred feather is found, whatever has become of its own record.
  claim every star in stored.copies {
    not star.attempt.is_starred
      or (any it in result.feathers { it.key == star.key and it.attempt.is_starred })
  }

  var found = Map<Text, Saved>()
  for it in stored.records {
    if not is_listed_as_gone(stored, it) { found[it.key] = it }
  }

  // A star's copy takes the place of a record. If two tabs disagree, the star wins.
  for done, it in stored.copies {
    invariant every star in stored.copies[..done] { holds_star(found, star) }

    if it.attempt.is_starred or found.get(it.key)?.attempt.is_starred != true { found[it.key] = it }
  }

  // Nothing is ever removed from the old album. Unless a star says which of its feathers have gone,
  // they just fill the room that's left.
  for it in reverse stored.old_album {
    invariant every star in stored.copies { holds_star(found, star) }

    if stored.gone is none and found.size >= fan.most_of_each { break }
    if not is_listed_as_gone(stored, it) and not found.has(it.key) { found[it.key] = it }
  }

  feathers = found.values().sorted_by(it => (it.number, it.key[..]))
  Roster { feathers, keys: stored.records.map(it => it.key) + stored.old_album.map(it => it.key) }
}

fn is_listed_as_gone(stored: Stored, feather: Saved) -> Bool {
  stored.gone is some(keys) and keys.has(feather.key)
}

spec fn holds_star(found: Map<Text, Saved>, star: Saved) -> Bool {
  not star.attempt.is_starred
    or (found.get(star.key) is some(it) and it.key == star.key and it.attempt.is_starred)
}

// ## Who leaves

// `leaving` has the keys of the feathers that leave with a change. `gone` has those in the records
// and the old album that are leaving or have already left.
pub data Departure { leaving: List<Text>, gone: List<Text> }

// A new feather needs room, but none is made unless the others can be counted.
pub fn Roster.before_new_feather(self, can_count: Bool) -> Departure {
  @departure_of(if can_count { crowded_out(@feathers) } else { [] })
}

// A change of star needs no room, but mustn't bring back a feather that's already out of the fan.
pub fn Roster.before_star(self) -> Departure { @departure_of(left_out(@feathers)) }

fn Roster.departure_of(self, feathers: List<Saved>) -> Departure {
  leaving = feathers.map(it => it.key)
  staying = @feathers.map(it => it.key).filter(key => not leaving.has(key))
  Departure { leaving, gone: @keys.filter(key => not staying.has(key)) }
}

// The feathers that have to go, to make room for one more.
fn crowded_out(held: [Saved]) -> List<Saved> {
  claim result.size == min(max(held.size - 14, 0), held.count(it => not it.attempt.is_starred))
  claim every saved: Saved {
    result.count(it => it == saved) <= held.count(it => it == saved)
  }

  claim every gone in result { not gone.attempt.is_starred }
  claim every gone in result {
    every other in held {
      result.has(other) or other.attempt.is_starred or other.number >= gone.number
    }
  }

  var oldest = held.filter(it => not it.attempt.is_starred).sorted_by(it => it.number)
  oldest.truncate(max(held.size + 1 - fan.most_of_each, 0))
  oldest
}

// The feathers that a new visit would leave out of the fan, to make room for the newest. There are
// some if a tab couldn't read the saves when it kept one, or has starred one that another dropped.
fn left_out(held: [Saved]) -> List<Saved> {
  claim every gone in result { not gone.attempt.is_starred }
  claim if held.count(it => it.attempt.is_starred) <= 14 {
    held.size - result.size == min(held.size, 15)
  }

  crowded_out(held[..max(held.size - 1, 0)])
}
