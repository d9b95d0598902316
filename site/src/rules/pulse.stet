// A pulse is a signal that spreads round the ring from where it was painted, and tells the cells
// that it reaches to take up a pigment. Its spread in time becomes a shape on the feather.
must only panic explicitly

import json { Json }
import ./ring { Place, Tick }

// White is what a cell grows when it takes up no pigment.
pub table Pigment | label: Str {
  black           | "Black"
  rust            | "Rust"
  red             | "Red"
  gold            | "Gold"
  green           | "Green"
  blue            | "Blue"
  white           | "White"
}

pub Pigment is Json

pub table Shape | label: Str {
  wash          | "Wash"
  bar           | "Bar"
  chevron       | "Chevron"
  spot          | "Spot"
  eye           | "Eye"
  brush         | "Brush"
}

pub Shape is Json

pub table Breadth | label: Str {
  small           | "Small"
  medium          | "Medium"
  large           | "Large"
}

pub Breadth is Json

// What the player holds. A mirrored tool paints both sides of the shaft at once.
pub data Tool { shape: Shape, breadth: Breadth, pigment: Pigment, is_mirrored: Bool = true }
pub Tool is Json

pub data Pulse { tool: Tool, place: Place, start: Tick }

// A wash or a bar reaches the whole ring at once, wherever it's painted.
pub fn Shape.is_all_round(self) -> Bool { self is :wash | :bar }

// The places that a touch on this one paints.
pub fn Tool.places(self, touched: Place) -> List<Place> {
  if @is_mirrored { [touched, ring.mirror(touched)] } else { [touched] }
}

// How far `place` is from the nearest of those.
pub fn Tool.distance(self, touched: Place, place: Place) -> Int {
  direct = ring.distance(touched, place)
  if @is_mirrored { min(direct, ring.distance(ring.mirror(touched), place)) } else { direct }
}

// For a wash, this is how long it takes to set in. For a bar or a chevron, it's how long each cell
// is colored, and for the round shapes it's the radius.
pub fn Tool.extent(self) -> Int {
  choices = match @shape {
    :wash => [1, 30, 80]
    :bar => [5, 10, 24]
    :chevron => [5, 9, 18]
    :spot => [5, 8, 15]
    :eye => [11, 17, 33]
    :brush => [2, 4, 7]
  }

  choices[Int(@breadth)]
}

// How many moments pass before the pulse has died away, or a wash has set in everywhere.
pub fn Tool.lifetime(self) -> Int {
  match @shape {
    :wash | :bar => @extent()
    :chevron => @extent() + ring.places_per_side
    :spot | :eye | :brush => 2 * @extent() - 1
  }
}

pub fn Pulse.has_run_its_course(self, moment: Int) -> Bool { moment >= @start + @tool.lifetime() }

// The pigment that this pulse asks a cell for, if it reaches that cell at that moment.
pub fn Pulse.pigment_at(self, place: Place, moment: Tick) -> Pigment? {
  claim never panics
  claim if moment < @start { result is none }
  claim if result is some(pigment) and @tool.shape != :eye { pigment == @tool.pigment }
  claim if @has_run_its_course(moment) { (result is not none) == (@tool.shape == :wash) }

  // A mark begins at once, where it was painted, and a round one stays within its radius of there.
  claim if @tool.shape != :wash and moment == @start and place == @place { result is not none }
  claim if @tool.shape is :spot | :eye | :brush and result is not none {
    @tool.distance(@place, place) < @tool.extent()
  }

  (age, away, extent) = (moment - @start, @tool.distance(@place, place), @tool.extent())
  if @tool.shape == :eye {
    return eye_pigment(@tool.pigment, away, age - extent + 1, extent)
  }

  is_reached = match @tool.shape {
    :wash => age >= reluctance(ring.Origin { place, moment }.speck()) * extent / 100
    :bar => 0 <= age < extent
    :chevron => 0 <= age - away < extent
    else => is_within(away, age - extent + 1, extent, 100)
  }

  if is_reached { @tool.pigment } else { none }
}

// A mark that's painted on both sides looks the same on both.
pub proof fn a_mirrored_mark_is_symmetrical(mark: Pulse, place: Place, moment: Tick) {
  require mark.tool.is_mirrored and mark.tool.shape != :wash
  claim mark.pigment_at(place, moment) == mark.pigment_at(ring.mirror(place), moment)
}

// Whether a point is inside a circle that has the given percentage of `radius`.
fn is_within(x: Int, y: Int, radius: Int, percent: Int) -> Bool {
  (x * x + y * y) * 100 * 100 < radius * radius * percent * percent
}

// Strands take to a new wash one by one, so two washes blend in streaks that follow the barbs.
// This scrambles a strand's number into a percentage.
fn reluctance(speck: ring.Speck) -> Int {
  (speck.strand * speck.strand * 7 + speck.strand * 38 + Int(speck.side) * 53) % 97
}

// An eye is four spots, one inside another. The inner ones sit lower, as a peacock's do.
fn eye_pigment(iris: Pigment, x: Int, y: Int, radius: Int) -> Pigment? {
  (rim, halo, pupil) = eye_colors(iris)
  if is_within(x, y - radius / 6, radius, 29) { return pupil }
  if is_within(x, y - radius / 9, radius, 55) { return iris }
  if is_within(x, y, radius, 84) { return halo }
  if is_within(x, y, radius, 100) { rim } else { none }
}

// The rim, the halo and the pupil that go with each iris.
table eye_colors(iris: Pigment) -> (Pigment, Pigment, Pigment) {
  :black => (:rust, :gold, :white)
  :rust  => (:black, :gold, :white)
  :red   => (:black, :white, :black)
  :gold  => (:white, :black, :rust)
  :green => (:white, :black, :blue)
  :blue  => (:gold, :rust, :black)
  :white => (:blue, :black, :red)
}
