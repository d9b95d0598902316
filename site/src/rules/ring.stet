// The ring of cells that makes a feather, and how its places and moments map onto the flat vane.
//
// The shaft forms at the top of the ring, and the tube later splits along the seam at the bottom.
// Places are numbered from the seam up the left side to the shaft, and on down the right side, so
// they also run from left to right across the unrolled feather.
//
// A barb is a ridge of three strands. Each strand moves one place nearer to the shaft at every
// moment, and gains one speck there, until it arrives and joins the shaft.
must only panic explicitly

pub const places_per_side = 48
pub const place_count = 2 * places_per_side
pub const moment_count = 330
pub const strands_per_barb = 3

pub type Place = Int where 0 <= it < place_count

// A moment of growth. The tip of the feather is made first, at moment 0.
pub type Tick = Int where 0 <= it < moment_count

// How many places lie between a place and the shaft.
pub type Steps = Int where 0 <= it < places_per_side

pub type Side = left | right

// A place and a moment on the ring.
pub data Origin { place: Place, moment: Tick }

// A position on the flat feather. A strand is numbered by the moment at which it joins the shaft.
pub data Speck { side: Side, strand: Size, steps: Steps }
  where steps <= strand < steps + moment_count

pub fn side_of(place: Place) -> Side {
  if place < places_per_side { :left } else { :right }
}

pub fn steps_from_shaft(place: Place) -> Steps {
  if place < places_per_side { places_per_side - 1 - place } else { place - places_per_side }
}

pub fn place_at(side: Side, steps: Steps) -> Place {
  claim side_of(result) == side and steps_from_shaft(result) == steps

  if side == :left { places_per_side - 1 - steps } else { places_per_side + steps }
}

// The place that faces this one across the shaft.
pub fn mirror(place: Place) -> Place {
  claim side_of(result) != side_of(place) and steps_from_shaft(result) == steps_from_shaft(place)

  place_count - 1 - place
}

// The shorter way round, which may cross the seam.
pub fn distance(from: Place, to: Place) -> Int {
  apart = (from - to).abs()
  min(apart, place_count - apart)
}

pub fn Origin.speck(self) -> Speck {
  steps = steps_from_shaft(@place)
  Speck { side: side_of(@place), strand: @moment + steps, steps }
}

pub fn Speck.origin(self) -> Origin {
  Origin { place: place_at(@side, @steps), moment: @strand - @steps }
}

// The barbs on each side are counted from the tip.
pub fn Speck.barb(self) -> Int { @strand / strands_per_barb }

// Every speck is made at one place and moment, and at no other.
pub proof fn each_speck_has_one_origin(speck: Speck, origin: Origin) {
  claim (origin.speck() == speck) == (origin == speck.origin())
}
