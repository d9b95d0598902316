// How a feather is held, and where that puts each of its specks.
//
// A feather's own coordinates are measured in moments: y runs from 0 at the tip down to the end of
// the quill, and x runs out from the shaft.
import math { pi }
import shading { Vec2, cos, direction, fract, noise, random, sin, smoothstep, vec2 }
import ../rules/ring

pub const length = F32(ring.moment_count)

// `bend` is how far the tip leans sideways. `curl` goes from 0, flat, to 1, rolled into a tube.
// `time` stirs the barbs.
pub data Pose {
  base: Vec2,
  scale: F32,
  angle: F32 = 0,
  bend: F32 = 0,
  curl: F32 = 0,
  time: F32 = 0,
}

pub Pose is vector

// `side` is -1 on the left and 1 on the right, and `length` is in places.
pub data Barb { side: F32, number: F32, length: F32, quirk: F32 }

pub fn Barb.new(side: ring.Side, number: Int, places: Int) -> Barb {
  Barb {
    side: if side == :left { -1 } else { 1 },
    number: F32(number),
    length: F32(places),
    quirk: random(number * 2 + Int(side)),
  }
}

// The strand along the barb's middle, on a scale where strand n runs from n to n + 1.
pub fn Barb.strand(self) -> F32 { (@number + 0.5) * ring.strands_per_barb }

// The barbs nearest the quill have no hooks to hold them together, and are soft down.
pub fn Barb.fluff(self) -> F32 { smoothstep(243, 280, @strand()) }

// Neighboring barbs cling together in locks, with a narrow split between one lock and the next.
fn Barb.parting(self) -> F32 {
  lock = @number * 0.05 + noise(vec2(@number * 0.09, @side * 7 + 20)) * 0.45 + @side * 0.27
  0.5 - fract(lock)
}

// Out of the tube, a barb curves toward the tip and flutters, and down droops and waves.
fn Barb.sag(self, out: F32, time: F32) -> F32 {
  share = out / ring.places_per_side
  flutter = sin(time * 1.3 - @number * 0.16 + @side) * 0.7
  sweep = @parting() * 5.5 + (@quirk - 0.5) * 0.9 + flutter - 5
  wisp = sin(out * 0.2 + @quirk * 40 + time * 1.7) * 0.14
  sweep * share * share + @fluff() * out * (@fluff() * 0.4 + @quirk * 0.45 + wisp)
}

// How far from the shaft a flat barb is, after so many places.
pub fn width_of(out: F32) -> F32 { out * (1.22 - 0.0038 * out) }

// Converts from the feather's own coordinates to the board's.
pub fn Pose.place(self, at: Vec2) -> Vec2 {
  height = 1 - at.y / length
  slope = 2 * @bend * height / length
  bent = vec2(at.x + @bend * height * height, at.y - length + at.x * slope)
  @base + bent.rotate(direction(@angle)) * @scale
}

// The other way, near enough: it ignores how the bend tilts each row.
pub fn Pose.unplace(self, point: Vec2) -> Vec2 {
  bent = (point - @base).rotate(direction(-@angle)) / @scale
  vec2(bent.x - @bend * (bent.y / length).powi(2), bent.y + length)
}

// A point on a barb, `out` places from the shaft and `across` strands from the barb's middle.
pub fn Pose.on_barb(self, barb: Barb, out: F32, across: F32) -> Vec2 {
  // No two barbs dry to quite the same length, which frays the edges of a pattern.
  stretched = out + (barb.quirk - 0.5) * 1.5 * smoothstep(0, 10, out)
  turn = max(@turn_at(stretched), 0.001)
  x = width_of(stretched) * sin(turn) / turn
  y = barb.strand() + across - stretched + 0.5 + barb.sag(out, @time) * (1 - @curl)
  @place(vec2(barb.side * x, y))
}

// The middle of a speck.
pub fn Pose.on_speck(self, speck: ring.Speck) -> Vec2 {
  (barb, at) = locate(speck)
  @on_barb(barb, at.x, at.y)
}

// A speck's barb, and how far out and across it the speck's middle is.
pub fn locate(speck: ring.Speck) -> (Barb, Vec2) {
  barb = Barb(speck.side, speck.barb(), ring.places_per_side)
  (barb, vec2(F32(speck.steps) + 0.5, F32(speck.strand) + 0.5 - barb.strand()))
}

// How squarely this part of the vane faces the viewer. It's negative round the back of the tube.
pub fn Pose.facing(self, out: F32) -> F32 { cos(@turn_at(out)) }

fn Pose.turn_at(self, out: F32) -> F32 { out / ring.places_per_side * pi * @curl }
