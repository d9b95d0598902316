// Draws a feather barb by barb.
import gpu
import graphics { Fragment, RenderPass, Sampler, Texture }
import shading { Rgb, Rgba, Vec2, abs, mix, noise, rgb, saturate, sin, smoothstep, sqrt, vec2 }
import ../rules/feather { Feather }
import ../rules/ring { Side, Speck, place_count, places_per_side, strands_per_barb }
import ../rules/row { Tissue }
import ./colors
import ./pose { Barb, Pose }
import ./shaft

const strand_count = ring.moment_count + places_per_side
const segments = 14

// A barb's strip is a little wider than its strands, so that neighbors overlap. It's in strands.
const strip_radius: F32 = 2.6

// `specks` has a texel for each speck, with a row for each strand. Its alpha is how much of a
// barb's width is there, and its colors are square roots, which keeps the dark ones precise.
pub type Plume { barbs: gpu.Buffer<Barb>, specks: Texture }

pub fn Plume.new(feather: Feather) -> Plume {
  var barbs = List<Barb>(), texels = List.filled(place_count * strand_count, u32(0))
  for side in Side.all {
    for number in 0..strand_count / strands_per_barb {
      var longest = 0
      for strand in number * strands_per_barb..(number + 1) * strands_per_barb {
        longest = max(longest, copy_strand(feather, side, strand, edit texels))
      }

      if longest > 0 { barbs.push(Barb(side, number, longest)) }
    }
  }

  sampler = Sampler { repeats: false, srgb: false, mipmaps: false }
  Plume {
    barbs: gpu.Buffer.of(barbs),
    specks: graphics.create_texture(texels, place_count, sampler),
  }
}

// Returns how far the strand reaches. Its last color carries on beyond that, unseen, so that
// blending between texels doesn't darken its end.
fn copy_strand(feather: Feather, side: Side, strand: Size, edit texels: [u32]) -> Int {
  var reach = 0, last: u32 = 0xffffff
  for steps in max(strand - ring.moment_count + 1, 0)..places_per_side {
    last = last & 0xffffff
    if steps <= strand and feather.at(Speck { side, strand, steps }) is some(tissue) {
      (last, reach) = (texel(tissue), steps + 1)
    }

    texels[strand * place_count + ring.place_at(side, steps)] = last
  }

  reach
}

fn texel(tissue: Tissue) -> u32 {
  colors.of(tissue).map(sqrt).with_alpha(if tissue.is_starved { 0.3 } else { 1 }).to_bytes()
}

// The part after the moment `grown` is still to come, and is drawn with the opacity `ghost`.
pub fn Plume.draw(
  self,
  edit pass: RenderPass,
  held: Pose,
  grown: F32 = pose.length,
  ghost: F32 = 0,
) {
  camera = pass.camera
  pass.draw(
    :triangle_strip,
    2 * (segments + 1),
    @barbs.size,
    :alpha,
    (corner, k) => {
      barb = @barbs.items()[k]
      at = vec2(F32(corner / 2) / segments * barb.length, (F32(corner % 2) * 2 - 1) * strip_radius)
      (camera.project(held.on_barb(barb, at.x, at.y)), at)
    },
    (pixel, at, k) => {
      barb = @barbs.items()[k]
      color = barb_color(pixel, @specks, held, barb, at)
      presence = mix(ghost, 1, saturate(grown - (barb.strand() + at.y - at.x)))
      color.rgb().with_alpha(color.a * presence)
    },
  )
  shaft.draw(edit pass, held, grown, ghost)
}

fn barb_color(pixel: Fragment, specks: Texture, held: Pose, barb: Barb, at: Vec2) -> Rgba {
  (out, across) = (at.x, at.y)
  (rightward, downward) = pixel.gradients_of(at)
  strands_per_pixel = vec2(rightward.y, downward.y).length()
  blur = strands_per_pixel * 0.6 + barb.fluff() * 0.6
  column = places_per_side + barb.side * max(out, 0.5)
  speck = specks.sample(vec2(column / place_count, (barb.strand() + across) / strand_count))

  taper = sqrt(saturate((barb.length - out) / (3 + barb.quirk * 3)))
  radius = mix(2.05, 0.85, barb.fluff()) * speck.a * taper
  cover = smoothstep(blur, -blur, abs(across) - radius) * saturate(radius * 4)
  facing = held.facing(out)
  detail = smoothstep(1.7, 0.7, strands_per_pixel)
  lit = light(speck.rgb() * speck.rgb(), barb, at, held.time, detail)
    * (0.4 + 0.6 * sqrt(saturate(facing)))
  lit.with_alpha(cover * smoothstep(0, 0.15, facing))
}

// Each barb is a low ridge that's lit from the tip's side, and combed with barbules. A band of
// gloss drifts across the vane, and turns blues toward green and greens toward gold. The ridges
// are smoothed away as `detail` falls, since they'd flicker in a small picture.
fn light(color: Rgb, barb: Barb, at: Vec2, time: F32, detail: F32) -> Rgb {
  (out, across) = (at.x, at.y)
  ridge = mix(0.6, smoothstep(2.0, 0.2, abs(across + 0.3)), detail)
  barbules = sin((out + abs(across) * 1.2) * 5) * 0.03 * detail
  grain = noise(vec2(out * 0.08, barb.number * 1.7)) * 0.2
  hollow = smoothstep(12, 0, out) * 0.24 + barb.side * 0.045
  gloss = smoothstep(0, 1, sin(barb.number * 0.075 + out * 0.05 * barb.side + time * 0.35))
  shimmer = rgb(max(color.g - color.r, 0) * 0.25, max(color.b - color.r, 0) * 0.3, 0)
  sheen = (color * 0.28 + shimmer + rgb(0.012, 0.018, 0.028)) * (ridge * (0.15 + gloss))
  downy = color.mix(colors.keratin, barb.fluff() * smoothstep(-5, 32, out) * 0.75)
  downy * (0.62 + ridge * 0.2 + barbules + grain - hollow) + sheen
}
