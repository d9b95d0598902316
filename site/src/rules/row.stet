// What the whole ring makes in one moment.
must only panic explicitly

import ./feeding { Feeding }
import ./pulse { Pigment }
import ./ring { Place, place_count, steps_from_shaft }

pub const full_dose = 100

// How much pigment one speck holds.
pub type Dose = Int where 0 <= it <= full_dose

// How many places on each side of the shaft are making barbs. New barbs begin at the far end.
pub type Reach = Int where 0 <= it <= ring.places_per_side

// What one speck is made of. Starved tissue is thin and pale, and shows as a fault bar.
pub data Tissue { pigment: Pigment, dose: Dose, is_starved: Bool }

pub type Row {
  pub readonly feeding: Feeding,
  pub readonly reach: Reach,
  pub readonly cells: List<Tissue?>,
} where cells.size == place_count
  claim every place: Place {
    (@cells[place] is not none) == (steps_from_shaft(place) < @reach)
  }
  // Hunger marks every barb that's forming, and nothing else marks one.
  claim every place: Place {
    if @cells[place] is some(tissue) { tissue.is_starved == (@feeding == :hungry) }
  }

// Each working cell grows the pigment that's `wanted` of it. If the allowance won't stretch to a
// full dose for them all, they share it equally, and the whole row comes out paler.
pub fn Row.new(wanted: [Pigment], reach: Reach, feeding: Feeding, allowance: Size) -> Row {
  require wanted.size == place_count
  spec colored = colored_count(wanted, reach)
  claim result.is_made_from(wanted, reach, feeding, allowance)
  claim result.pigment_used() == colored * fair_share(allowance, colored)
  claim result.pigment_used() <= allowance

  // No cell is left pale while there's enough to give them all a little more.
  claim result.pigment_used() == colored * full_dose or allowance - result.pigment_used() < colored
  claim every place: Place {
    if result.cells[place] is some(tissue) and tissue.pigment != :white {
      tissue.dose >= min(full_dose, allowance / place_count)
    }
  }

  takers = List.filled_by(
    place_count,
    place => steps_from_shaft(place) < reach and wanted[place] != :white,
  )
  share: Dose = min(full_dose, allowance / max(takers.count(it => it), 1))
  var cells = List<Tissue?>()
  for place, takes in takers {
    invariant cells.sum(dose_in) == share * takers[..place].count(it => it)

    dose: Dose = if takes { share } else { 0 }
    tissue = Tissue { pigment: wanted[place], dose, is_starved: feeding == :hungry }
    cells.push(if steps_from_shaft(place) < reach { tissue } else { none })
  }

  Row { feeding, reach, cells }
}

pub fn Row.pigment_used(self) -> Int { @cells.sum(dose_in) }

fn dose_in(cell: Tissue?) -> Int { cell?.dose else 0 }

// ## Sharing the pigment

// Each working cell has the color that was asked of it. The colored ones all have the same dose,
// and white takes none.
pub spec fn Row.is_made_from(
  self,
  wanted: [Pigment],
  reach: Int,
  feeding: Feeding,
  allowance: Int,
) -> Bool {
  require wanted.size == place_count

  share = fair_share(allowance, colored_count(wanted, reach))
  @reach == reach and @feeding == feeding and every place: Place {
    if @cells[place] is some(tissue) {
      tissue.pigment == wanted[place]
        and tissue.dose == (if wanted[place] == :white { 0 } else { share })
    }
  }
}

// How many of the working cells are asked for a color.
spec fn colored_count(wanted: [Pigment], reach: Int) -> Int {
  require wanted.size == place_count

  range_list(0, place_count)
    .count(place => steps_from_shaft(place) < reach and wanted[place] != :white)
}

// What each of so many cells gets, rounded down.
spec fn fair_share(allowance: Int, colored: Int) -> Int {
  if colored <= 0 or allowance >= colored * full_dose { full_dose } else { allowance / colored }
}
