// The barbs in cross section. Each is a ridge that buds near the seam, swells as it's carried round
// the ring, and sinks into the shaft.
import gpu
import graphics { Fragment, RenderPass }
import shading { Quad, Rgb, Rgba, Vec2, abs, fract, mix, saturate, smoothstep, sqrt, vec2, white }
import ../rules/ring { Side, Tick, places_per_side, strands_per_barb }
import ../rules/row { Row }
import ./colors
import ./dial { Dial }
import ./ink

// `root` is against the sheath, and `span` reaches from there toward the pulp. The colors are those
// of its three strands, and `leading` is the one that's nearest to the shaft.
data Ridge { root: Vec2, span: Vec2, across: Vec2, leading: Rgb, middle: Rgb, trailing: Rgb }

// `progress` is how much of the moment has passed, so that the ridges glide between places.
pub fn draw(edit pass: RenderPass, face: Dial, forming: Row, moment: Tick, progress: F32) {
  pass.draw_quads(
    gpu.Buffer.of(all_ridges(face, forming, moment, progress)),
    :alpha,
    ridge => Quad {
      center: ridge.root + ridge.span / 2,
      across: ridge.across,
      down: ridge.span / 2,
    },
    (pixel, ridge) => ridge.color_at(pixel),
  )
}

fn all_ridges(face: Dial, forming: Row, moment: Tick, progress: F32) -> List<Ridge> {
  var all = List<Ridge>()
  for side in Side.all {
    for steps in -1..=forming.reach {
      if (moment + steps).floor_mod(strands_per_barb) != 1 { continue }
      if ridge_at(face, forming, side, steps, progress) is some(ridge) { all.push(ridge) }
    }
  }

  all
}

// The ridge whose middle strand is `steps` from the shaft.
fn ridge_at(face: Dial, forming: Row, side: Side, steps: Int, progress: F32) -> Ridge? {
  out = F32(steps) + 1 - progress
  budding = smoothstep(-1.5, 4, F32(forming.reach) - out)
  size = budding * mix(1, 0.68, saturate(out / places_per_side)) * smoothstep(-2.5, 1, out)
  plumpness: F32 = if forming.feeding == :hungry { 0.4 } else { 1 }
  outward = dial.heading(side, out) * face.radius
  onward = (dial.heading(side, out + 1.55) - dial.heading(side, out - 1.55)) * (face.radius / 2)
  Ridge {
    root: face.center + outward * 0.875,
    span: outward * (-0.36 * size),
    across: onward * (0.85 * sqrt(size) * plumpness),
    leading: try strand_color(forming, side, steps - 1),
    middle: try strand_color(forming, side, steps),
    trailing: try strand_color(forming, side, steps + 1),
  }
}

// A strand that hasn't begun, or has already joined the shaft, borrows its neighbor's color.
fn strand_color(forming: Row, side: Side, steps: Int) -> Rgb? {
  nearest = max(min(steps, forming.reach - 1), 0)
  colors.of(try forming.cells[ring.place_at(side, nearest)])
}

// A ridge is shaped like a leaf, with a column of barbule cells on each side of its midrib.
fn Ridge.color_at(self, pixel: Fragment) -> Rgba {
  (x, y) = (pixel.uv.x * 2 - 1, pixel.uv.y)
  width = sqrt(saturate(1 - abs(y * 2 - 1).powi(4))) * mix(0.98, 0.52, y)
  edge = abs(x) / max(width, 0.01)
  pigment = @middle.mix(if x < 0 { @leading } else { @trailing }, smoothstep(0.2, 0.45, edge))
  cell = vec2((edge - 0.5) * 1.5, fract(y * 7 - edge * 0.5) * 2 - 1).length()
  shaded =
    pigment * (1 - smoothstep(0.55, 1.3, cell) * 0.42) + white * (smoothstep(0.6, 0, cell) * 0.035)
  outlined = shaded.mix(pigment * 1.2 + colors.flesh * 0.3, smoothstep(0.72, 1, edge))
  outlined.with_alpha(ink.coverage(pixel, (abs(x) - width) * @across.length()))
}
