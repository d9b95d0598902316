// The feather as it really grows: rolled up in a sheath, with the ring at its foot.
import gpu
import graphics { RenderPass }
import shading { Quad, Rgba, Vec2, abs, exp, noise, saturate, smoothstep, sqrt, vec2, white }
import ../rules/game { farewell_seconds }
import ../rules/pulse { Pigment }
import ../rules/ring
import ./colors
import ./dial
import ./ink { Mark }
import ./layout { Layout }
import ./pose { Pose }

// Like the other lengths here, this is in moments.
const radius: F32 = 18.5

// How far the sheath stands above the feather's tip.
const headroom: F32 = 4

// Once it's finished, the feather unrolls, rests for a moment, and then floats off to `landing`.
pub fn pose_in(board: Layout, time: F32, seconds_finished: F32, landing: Pose?) -> Pose {
  unrolling = Pose {
    ..board.upright(board.tube_x),
    curl: smoothstep(2.6, 0.5, seconds_finished),
    time,
  }

  flight = smoothstep(3, F32(farewell_seconds), seconds_finished)
  unrolling + ((landing else unrolling) - unrolling) * flight
}

// Where the ring is, as it's seen from the side.
pub fn collar(board: Layout, grown: F32) -> Vec2 {
  vec2(board.tube_x, board.top + grown * board.scale)
}

pub fn draw_sheath(edit pass: RenderPass, board: Layout, grown: F32, opacity: F32) {
  (tip, foot, scale) = (collar(board, -headroom), collar(board, grown), board.scale)
  pass.draw_quads(
    gpu.Buffer.of([tip.mix(foot, 0.5)]),
    :alpha,
    middle => Quad.rectangle(middle, vec2((radius + 2) * 2 * scale, foot.y - tip.y), 0),
    (pixel, _) => {
      at = (pixel.position_2d() - tip) / scale
      width = radius * sqrt(1 - saturate(1 - at.y / 15).powi(2))
      color = glaze(at.x / max(width, 0.1), at.y)
      color.rgb().with_alpha(color.a * opacity * ink.coverage(pixel, (abs(at.x) - width) * scale))
    },
  )
}

// The ring from the side, with those of its cells that face the viewer.
pub fn collar_marks(board: Layout, grown: F32, signals: [Pigment], opacity: F32) -> List<Mark> {
  (middle, across) = (collar(board, grown), vec2(radius * board.scale, 0))
  var marks: List<Mark> = [
    ink.line(middle - across, middle + across, 3.6 * board.scale, colors.flesh.with_alpha(opacity)),
    ink.line(middle - across, middle + across, 3 * board.scale, colors.marrow.with_alpha(opacity)),
  ]
  for steps in [19, 14, 10, 6, 2] {
    for side in ring.Side.all {
      at = middle + across * dial.heading(side, F32(steps) - 1.5).x
      color = colors.tint(signals[ring.place_at(side, steps)])
      marks.push(ink.dot(at, 2.2 * board.scale, colors.flesh.with_alpha(opacity)))
      marks.push(ink.dot(at, 1.7 * board.scale, color.with_alpha(opacity)))
    }
  }

  marks
}

// The sheath is like waxed paper: clear in the middle, cloudy at the edges and finely ringed.
fn glaze(across: F32, down: F32) -> Rgba {
  edge = smoothstep(0.45, 1, abs(across))
  glint = exp(-(across + 0.45).powi(2) * 40)
  color = colors.horn.mix(colors.ink, edge.powi(3) * 0.6).mix(white, glint)
  color.with_alpha(
    edge * 0.75
      + glint * 0.3
      + noise(vec2(across, down * 0.7)) * 0.05
      + smoothstep(235, 300, down) * 0.15
  )
}
