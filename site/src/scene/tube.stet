// The feather as it really grows: rolled up in a sheath, with the ring at its foot.
import gpu
import graphics { RenderPass }
import shading { Quad, Rgba, Vec2, abs, exp, noise, saturate, smoothstep, sqrt, vec2, white }
import ./colors
import ./ink
import ./layout { Layout }
import ./pose { Pose }

// Like the other lengths here, this is in moments.
const radius: F32 = 18.5

// How far the sheath stands above the feather's tip.
const headroom: F32 = 4

pub fn pose_in(board: Layout) -> Pose { Pose { ..board.upright(board.tube_x), curl: 1 } }

// Where the ring is, as it's seen from the side.
pub fn collar(board: Layout, grown: F32) -> Vec2 {
  vec2(board.tube_x, board.top + grown * board.scale)
}

// The sheath and the collar have the opacity `sheath`, so that they can fall away.
pub fn draw_sheath(edit pass: RenderPass, board: Layout, grown: F32, sheath: F32) {
  (tip, foot, scale) = (collar(board, -headroom), collar(board, grown), board.scale)
  pass.draw_quads(
    gpu.Buffer.of([tip.mix(foot, 0.5)]),
    :alpha,
    middle => Quad.rectangle(middle, vec2((radius + 2) * 2 * scale, foot.y - tip.y), 0),
    (pixel, _) => {
      at = (pixel.position_2d() - tip) / scale
      width = radius * sqrt(1 - saturate(1 - at.y / 15).powi(2))
      color = glaze(at.x / max(width, 0.1), at.y)
      color.rgb().with_alpha(color.a * sheath * ink.coverage(pixel, (abs(at.x) - width) * scale))
    },
  )

  across = vec2(radius * scale, 0)
  ink.draw(edit pass, [
    ink.line(foot - across, foot + across, 3.4 * scale, (colors.blood * 0.6).with_alpha(sheath)),
    ink.line(foot - across, foot + across, 2.7 * scale, colors.flesh.with_alpha(sheath)),
  ])
}

// The sheath is like waxed paper: clear in the middle, cloudy at the edges and finely ringed.
fn glaze(across: F32, down: F32) -> Rgba {
  edge = smoothstep(0.45, 1, abs(across))
  glint = exp(-(across + 0.45).powi(2) * 40)
  color = colors.horn.mix(colors.ink, edge.powi(3) * 0.6).mix(white, glint)
  color.with_alpha(
    edge * 0.75
      + glint * 0.3
      + noise(vec2(across, down * 0.7)) * 0.05
      + smoothstep(235, 300, down) * 0.15
  )
}
