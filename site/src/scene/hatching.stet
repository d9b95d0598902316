// Marks the specks that count against the score. They're hatched in white and in a magenta that no
// pigment has, and each patch is outlined, so they show on any color and on bare paper.
import gpu
import graphics { RenderPass }
import shading { Quad, Rgba, Vec2, abs, fract, smoothstep, vec2, white }
import ../rules/feather { Feather }
import ../rules/likeness { is_miss }
import ../rules/ring { Origin, Place, Tick }
import ./colors
import ./ink
import ./pose { Barb, Pose }

// This is in moments, and is enough to close the gaps between neighboring specks.
const speck_radius: F32 = 0.9

// These are in CSS pixels.
const least_radius: F32 = 0.6
const outline_width: F32 = 0.8
const stripe_spacing: F32 = 9

// Where a speck is on its barb. `is_edge` says that it's on the edge of its patch.
data Miss { barb: Barb, at: Vec2, is_edge: Bool }

pub type Hatching { misses: gpu.Buffer<Miss> }

pub fn Hatching.new(grown: Feather, wanted: Feather) -> Hatching {
  misses = likeness.misses(grown, wanted).map(origin => {
    (barb, at) = pose.locate(origin.speck())
    Miss { barb, at, is_edge: not is_surrounded(origin, grown, wanted) }
  })

  Hatching { misses: gpu.Buffer.of(misses) }
}

fn is_surrounded(origin: Origin, grown: Feather, wanted: Feather) -> Bool {
  [(-1, 0), (1, 0), (0, -1), (0, 1)].all(((across, down)) => {
    Place.of(origin.place + across) is some(place)
      and Tick.of(origin.moment + down) is some(moment)
      and is_miss(grown, wanted, Origin { place, moment })
  })
}

// Each speck is a disc. Those on an edge have a dark one under them, whose rim is the outline.
pub fn Hatching.draw(self, edit pass: RenderPass, held: Pose, pixel_size: F32) {
  for is_outline in [true, false] {
    radius = max(speck_radius * held.scale, least_radius * pixel_size)
      + (if is_outline { outline_width * pixel_size } else { 0 })
    pass.draw_quads(
      @misses,
      :alpha,
      miss => Quad.square(
        held.on_barb(miss.barb, miss.at.x, miss.at.y),
        if is_outline and not miss.is_edge { 0 } else { radius },
      ),
      (pixel, miss) => {
        color = if is_outline {
          colors.bruise.opaque()
        } else {
          stripes(pixel.position_2d() / pixel_size, miss.is_edge)
        }

        outside = ((pixel.uv * 2 - vec2(1, 1)).length() - 1) * radius
        color.rgb().with_alpha(color.a * ink.coverage(pixel, outside))
      },
    )
  }
}

// The edge is dashed. Inside it, the feather shows between the stripes.
fn stripes(at: Vec2, is_edge: Bool) -> Rgba {
  phase = abs(fract((at.x + at.y) / stripe_spacing) - 0.5)
  if is_edge {
    return colors.magenta.mix(white, smoothstep(0.28, 0.36, phase)).opaque()
  }

  color = colors.magenta.mix(white, smoothstep(0.08, 0.15, phase))
  color.with_alpha(smoothstep(0.21, 0.16, phase))
}
