// The soft shadow that a feather casts on those behind it.
import gpu
import graphics { RenderPass }
import shading { abs, smoothstep, vec2 }
import ../rules/feather { Feather }
import ./colors
import ./pose { Pose }

// These are in moments.
const spacing = 6
const softness: F32 = 9

// The vane's half width, at regular steps from its tip.
pub type Shade { widths: gpu.Buffer<F32> }

pub fn Shade.new(feather: Feather) -> Shade {
  var widths = List<F32>()
  for moment in 0..feather.rows.size by spacing {
    widths.push(pose.width_of(F32(feather.rows[moment].reach)))
  }

  Shade { widths: gpu.Buffer.of(widths) }
}

pub fn Shade.draw(self, edit pass: RenderPass, held: Pose) {
  camera = pass.camera
  pass.draw(
    :triangle_strip,
    2 * @widths.size,
    1,
    :alpha,
    (corner, _) => {
      edge = @widths.items()[corner / 2] + softness
      at = vec2((F32(corner % 2) * 2 - 1) * edge, F32(corner / 2) * spacing)
      (camera.project(held.place(at)), (at, edge))
    },
    (_, (at, edge), _) => {
      ends = smoothstep(0, 30, at.y) * smoothstep(260, 200, at.y)
      (colors.ink * 0.2).with_alpha(smoothstep(0, softness * 1.6, edge - abs(at.x)) * ends * 0.55)
    },
  )
}
