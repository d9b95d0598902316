// How closely one feather matches another.
must only panic explicitly

import ./feather { Feather }
import ./pulse { Pigment }
import ./ring { Origin }
import ./row { Tissue }

pub type Percent = Int where 0 <= it <= 100

type Tally { matched: Size = 0, total: Size = 0 } where matched <= total

// The share of all specks that match, over the moments that both feathers have grown. A plain wash
// would do well by that alone, so the score is also held down to the average of how much has been
// matched of each of the target's colors, however small a part each one plays.
pub fn likeness(grown: Feather, wanted: Feather) -> Percent {
  spec shared = min(grown.rows.size, wanted.rows.size)
  claim (result == 100) == matches_until(grown, wanted, shared)
  claim (result == 100) == misses(grown, wanted).is_empty()

  proof only_a_true_match_has_no_misses(grown, wanted)
  var overall = Tally {}, by_look = List.filled(look_count, Tally {})
  for moment in 0..min(grown.rows.size, wanted.rows.size) {
    invariant overall.is_perfect() == matches_until(grown, wanted, moment)
    invariant if overall.is_perfect() {
      every tally in by_look { tally.is_perfect() }
    }

    for place in 0..ring.place_count {
      invariant overall.is_perfect()
        == (matches_until(grown, wanted, moment) and every done in 0..place {
          looks_alike(grown.rows[moment].cells[done], wanted.rows[moment].cells[done])
        })

      invariant if overall.is_perfect() {
        every tally in by_look { tally.is_perfect() }
      }

      (mine, theirs) = (grown.rows[moment].cells[place], wanted.rows[moment].cells[place])
      is_match = matches(mine, theirs)
      if mine is not none or theirs is not none { overall.count(is_match) }
      if theirs is some(tissue) { by_look[look_of(tissue)].count(is_match) }
    }
  }

  by_look.retain(tally => tally.total > 0)
  if by_look.is_empty() { return overall.percent() }
  proof if overall.is_perfect() { perfect_tallies_average_100(by_look) }
  min(overall.percent(), by_look.sum(tally => Int(tally.percent())) / by_look.size)
}

// Whether what was made here counts against the score.
pub fn is_miss(grown: Feather, wanted: Feather, at: Origin) -> Bool {
  claim result
    == (at.moment < min(grown.rows.size, wanted.rows.size)
      and not looks_alike(grown.at(at.speck()), wanted.at(at.speck())))

  at.moment < min(grown.rows.size, wanted.rows.size)
    and not matches(grown.rows[at.moment].cells[at.place], wanted.rows[at.moment].cells[at.place])
}

// All the misses, from the tip down.
pub fn misses(grown: Feather, wanted: Feather) -> List<Origin> {
  claim every at: Origin { result.has(at) == is_miss(grown, wanted, at) }

  var found = List<Origin>()
  for moment in 0..ring.moment_count {
    for place in 0..ring.place_count {
      at = Origin { place, moment }
      if is_miss(grown, wanted, at) { found.push(at) }
    }
  }

  found
}

fn matches(mine: Tissue?, theirs: Tissue?) -> Bool {
  mine?.pigment == theirs?.pigment and mine?.is_starved == theirs?.is_starved
}

// There's a look for each pigment, and one more for a fault bar.
const look_count = Pigment.all.size + 1

fn look_of(tissue: Tissue) -> Int {
  if tissue.is_starved { look_count - 1 } else { Int(tissue.pigment) }
}

fn Tally.count(edit self, is_match: Bool) {
  @total += 1
  if is_match { @matched += 1 }
}

// This rounds down, so only a perfect tally gets 100.
fn Tally.percent(self) -> Percent {
  claim (result == 100) == @is_perfect()

  if @total == 0 { 100 } else { @matched * 100 / @total }
}

// ## A true match

spec fn Tally.is_perfect(self) -> Bool { @matched == @total }

spec fn matches_until(grown: Feather, wanted: Feather, end: Int) -> Bool {
  require end <= grown.rows.size and end <= wanted.rows.size

  every moment in 0..end {
    every place in 0..ring.place_count {
      looks_alike(grown.rows[moment].cells[place], wanted.rows[moment].cells[place])
    }
  }
}

// Both are outside the vane, or they differ at most in how pale they are.
spec fn looks_alike(mine: Tissue?, theirs: Tissue?) -> Bool {
  mine.map(it => Tissue { ..it, dose: 0 }) == theirs.map(it => Tissue { ..it, dose: 0 })
}

proof fn only_a_true_match_has_no_misses(grown: Feather, wanted: Feather) {
  spec shared = min(grown.rows.size, wanted.rows.size)
  claim misses(grown, wanted).is_empty() == matches_until(grown, wanted, shared)

  prove if misses(grown, wanted).is_empty() {
    every moment in 0..shared {
      every place in 0..ring.place_count {
        not is_miss(grown, wanted, Origin { place, moment })
          and looks_alike(grown.rows[moment].cells[place], wanted.rows[moment].cells[place])
      }
    }
  }
}

proof fn perfect_tallies_average_100(tallies: [Tally]) {
  require every tally in tallies { tally.is_perfect() }
  claim tallies.sum(tally => Int(tally.percent())) == 100 * tallies.size
}
