// Draws the gold stars that starred feathers wear.
import gpu
import graphics { RenderPass }
import math { pi }
import shading { Quad, Vec2, abs, direction, saturate, sign, vec2 }
import ./colors
import ./ink { coverage }
import ./layout { Layout }
import ./pose { Pose }

// `radius` reaches to a point.
pub data Star { center: Vec2, radius: F32 }

// It's near the tip, which shows however full the fan is, and stops shrinking on a small screen.
pub fn Star.worn_by(held: Pose, board: Layout) -> Star {
  Star { center: held.place(vec2(0, 22)), radius: max(13, 6 * board.pixel) }
}

// A dark edge and then a light one set the gold off from any pigment, even gold.
pub fn draw(edit pass: RenderPass, stars: [Star]) {
  if stars.is_empty() { return }
  pass.draw_quads(
    gpu.Buffer.of(stars),
    :alpha,
    star => Quad.square(star.center, star.radius * 1.6),
    (pixel, star) => {
      outside = distance_outside((pixel.position_2d() - star.center) / star.radius) * star.radius
      colors.keratin
        .mix(colors.marrow, coverage(pixel, outside - star.radius * 0.2))
        .mix(colors.gilt, coverage(pixel, outside - star.radius * 0.04))
        .with_alpha(coverage(pixel, outside - star.radius * 0.34))
    },
  )
}

// How far a point is outside an upright star of radius 1 at the origin. It's negative inside.
fn distance_outside(point: Vec2) -> F32 {
  // The five arms are alike, so the nearest is turned to lie along x, and folded in half.
  var folded = vec2(-1, 0)
  for arm in 0..5 {
    turned = point.rotate(direction(pi / 2 + F32(arm) * pi * 0.4))
    if turned.x > folded.x { folded = vec2(turned.x, abs(turned.y)) }
  }

  (from_tip, edge) = (folded - vec2(1, 0), direction(pi / 5) * 0.48 - vec2(1, 0))
  away = from_tip - edge * saturate(from_tip.dot(edge) / edge.length_squared())
  away.length() * sign(from_tip.x * edge.y - from_tip.y * edge.x)
}
