// The ring as a microscope would show it, in a slice across the foot of the tube.
import gpu
import graphics { Fragment, RenderPass }
import shading { Quad, Rgba, Vec2, abs, mix, noise, saturate, sin, smoothstep, vec2 }
import ../rules/feeding { Feeding }
import ../rules/follicle { Follicle }
import ../rules/ring
import ./colors
import ./dial { Dial }
import ./ink { Mark }
import ./pulp
import ./ridges

// How far out the cells are, as a share of the ring's radius.
pub const cell_height: F32 = 0.912

// How many moments the ripple from a pulse lasts.
const ripple_moments = 9

pub fn draw(edit pass: RenderPass, face: Dial, shown: Follicle, progress: F32, time: F32) {
  flush = F32(shown.feeding.ration) / F32(Feeding.feast.ration)
  pass.draw_quads(
    gpu.Buffer.of([face]),
    :alpha,
    it => Quad.square(it.center, it.radius + 2),
    (pixel, it) => disc_color(pixel, it, flush, time),
  )

  grown = F32(shown.feather.rows.size) + progress
  ink.draw(edit pass, pulp.stored_grains(face, shown.store, time) + seam(face))
  var reach = 0
  if shown.now() is some(moment) and shown.forming_row() is some(forming) {
    ink.draw(edit pass, pulp.traveling_grains(face, forming, grown))
    ridges.draw(edit pass, face, forming, moment, progress)
    reach = forming.reach
  }

  ink.draw(edit pass, cells(face, shown, reach) + shaft(face, grown) + ripples(face, shown, grown))
}

// The pulp is veined, and redder the better the bird is fed. Round it are the layers of the sheath.
fn disc_color(pixel: Fragment, face: Dial, flush: F32, time: F32) -> Rgba {
  at = (pixel.position_2d() - face.center) / face.radius
  height = at.length()
  warp = at * 4.5 + noise(at * 9 + 30) * 0.5 + 10
  veins = smoothstep(0.05, 0, abs(noise(warp) - 0.5)) * 0.1
  glow = smoothstep(0.85, 0.1, height) * (0.75 + sin(time * 4 - height * 5) * 0.06) + veins
  inside = colors.marrow.mix(colors.famine.mix(colors.blood, flush), glow)

  layers = 0.12 + sin(height * 380) * 0.08 + smoothstep(0.982, 1, height) * 0.7
  color = inside.mix(colors.horn.mix(colors.ink, layers), smoothstep(0.947, 0.955, height))
  color.with_alpha(ink.coverage(pixel, (height - 1) * face.radius))
}

// Each cell shows the pigment that it's being asked for. Those that aren't making barbs are small.
fn cells(face: Dial, shown: Follicle, reach: Int) -> List<Mark> {
  var marks = List<Mark>()
  for place, pigment in shown.signals() {
    size = face.radius * (if ring.steps_from_shaft(place) < reach { 0.029 } else { 0.016 })
    at = face.point(place, cell_height)
    marks.push(ink.dot(at, size, colors.flesh.opaque()))
    marks.push(ink.dot(at, size - 1.1, colors.tint(pigment).opaque()))
  }

  marks
}

// The shaft thickens as the barbs join it.
fn shaft(face: Dial, grown: F32) -> List<Mark> {
  width = mix(0.065, 0.095, grown / ring.moment_count)
  (outer, inner) = (vec2(0, width - 0.945), vec2(0, -0.5 - width))
  (from, to) = (face.center + outer * face.radius, face.center + inner * face.radius)
  [
    ink.line(from, to, width * face.radius + 1.5, colors.marrow.opaque()),
    ink.line(from, to, width * face.radius, colors.horn.opaque()),
    ink.line(from, to, width * face.radius * 0.55, colors.keratin.opaque()),
  ]
}

fn seam(face: Dial) -> List<Mark> {
  down = vec2(0, face.radius)
  ink.dotted(face.center + down * 0.58, face.center + down * 0.88, colors.flesh.opaque())
}

fn ripples(face: Dial, shown: Follicle, grown: F32) -> List<Mark> {
  var marks = List<Mark>()
  for cue in reverse shown.history {
    age = (grown - F32(cue.moment)) / ripple_moments
    if age >= 1 { break }
    :paint(tool, place) = cue.move else continue
    color = colors.tint(tool.pigment, 85).with_alpha(1 - age)
    if tool.shape.is_all_round() {
      marks.push(ink.circle(face.center, face.radius * (1 + age * 0.22), 5 - age * 4, color))
    } else if tool.shape != :brush {
      for touched in tool.places(place) {
        marks.push(ink.circle(face.point(touched, cell_height), 12 + age * 45, 3 - age * 2, color))
      }
    }
  }

  marks
}
