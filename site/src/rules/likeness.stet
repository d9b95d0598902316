// How closely one feather matches another.
import ./feather { Feather }
import ./pulse { Pigment }
import ./ring
import ./row { Tissue }

pub type Percent = Int where 0 <= it <= 100

type Tally { matched: Size = 0, total: Size = 0 } where matched <= total

// The share of all specks that match, over the moments that both feathers have grown. A plain wash
// would do well by that alone, so the score is also held down to the average of how much has been
// matched of each of the target's colors, however small a part each one plays.
pub fn likeness(grown: Feather, wanted: Feather) -> Percent {
  var overall = Tally {}, by_look = List.filled(look_count, Tally {})
  for moment in 0..min(grown.rows.size, wanted.rows.size) {
    for place in 0..ring.place_count {
      mine = grown.rows[moment].cells[place].map(look_of)
      theirs = wanted.rows[moment].cells[place].map(look_of)
      if mine is not none or theirs is not none { overall.count(mine == theirs) }
      if theirs is some(look) { by_look[look].count(mine == theirs) }
    }
  }

  by_look.retain(tally => tally.total > 0)
  if by_look.is_empty() { return overall.percent() }
  min(overall.percent(), by_look.sum(tally => Int(tally.percent())) / by_look.size)
}

// There's a look for each pigment, and one more for a fault bar.
const look_count = Pigment.all.size + 1

fn look_of(tissue: Tissue) -> Int {
  if tissue.is_starved { look_count - 1 } else { Int(tissue.pigment) }
}

fn Tally.count(edit self, is_match: Bool) {
  @total += 1
  if is_match { @matched += 1 }
}

// This rounds down, so only a perfect tally gets 100.
fn Tally.percent(self) -> Percent {
  if @total == 0 { 100 } else { @matched * 100 / @total }
}
