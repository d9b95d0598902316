// The geometry of the ring, as it's seen from above. The shaft is at the top, and takes up a little
// of the circle itself.
import math { pi }
import shading { Vec2, abs, cos, sin, vec2 }
import ../rules/ring { Place, Side, places_per_side }

const shaft_angle: F32 = 0.1

// The angle that one place takes up.
pub const place_angle: F32 = (pi - shaft_angle) / places_per_side

pub data Dial { center: Vec2, radius: F32 }

// The way from the center to a point that's `out` places from the shaft.
pub fn heading(side: Side, out: F32) -> Vec2 {
  angle = shaft_angle + out * place_angle
  vec2(if side == :left { -sin(angle) } else { sin(angle) }, -cos(angle))
}

// A point in line with a place. `height` is 0 at the ring's center and 1 at its rim.
pub fn Dial.point(self, place: Place, height: F32) -> Vec2 {
  @center
    + heading(ring.side_of(place), F32(ring.steps_from_shaft(place)) + 0.5) * (@radius * height)
}

// The place that a point is on, unless it's in the pulp or well outside the ring.
pub fn Dial.place_under(self, point: Vec2) -> Place? {
  offset = (point - @center) / @radius
  if not (0.3 < offset.length() < 1.15) { return none }
  out = (abs(offset.x).atan2(-offset.y) - shaft_angle) / place_angle
  ring.place_at(
    if offset.x < 0 { :left } else { :right },
    out.floor().to_int_clamped(0, places_per_side - 1),
  )
}
