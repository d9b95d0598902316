// Draws a feather's shaft, which thickens from the tip down to a hollow quill.
import graphics { RenderPass }
import shading { Rgba, Vec2, abs, mix, noise, saturate, smoothstep, sqrt, vec2 }
import ./colors
import ./pose { Pose, length }

const segments = 32
const strip_radius: F32 = 4

pub fn draw(edit pass: RenderPass, held: Pose, grown: F32, ghost: F32) {
  camera = pass.camera
  pass.draw(
    :triangle_strip,
    2 * (segments + 1),
    1,
    :alpha,
    (corner, _) => {
      at = vec2((F32(corner % 2) * 2 - 1) * strip_radius, F32(corner / 2) / segments * length)
      (camera.project(held.place(at)), at)
    },
    (pixel, at, _) => {
      color = color_at(at, pixel.gradients_of(at).0.length())
      color.rgb().with_alpha(color.a * mix(ghost, 1, saturate(grown - at.y)))
    },
  )
}

fn color_at(at: Vec2, pixel_size: F32) -> Rgba {
  radius = mix(0.12, 2.5, saturate(at.y / 290)) * sqrt(saturate((length - at.y) / 16))
  across = at.x / max(radius, 0.01)
  streaks = noise(vec2(across * 2.5, at.y * 0.06)) * 0.18
  body = colors.keratin.mix(colors.horn, 0.5 + smoothstep(265, 315, at.y) * 0.6)
  shaded = body.mix(colors.ink, smoothstep(0.2, 1.5, abs(across + 0.3)) * 0.85 + streaks)
  shaded.with_alpha(saturate((radius - abs(at.x)) / pixel_size + 0.5) * smoothstep(0, 70, at.y))
}
