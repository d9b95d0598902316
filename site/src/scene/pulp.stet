// The pulp in the middle of the ring. It holds the store of pigment, which is shown as grains, and
// sends them out to the cells that are taking it up.
import shading { direction, fract, mix, random, saturate, sin, smoothstep, sqrt }
import ../rules/follicle { store_capacity }
import ../rules/row { Row, full_dose }
import ./colors
import ./dial { Dial }
import ./ink { Mark }
import ./paper { golden_angle }

const most_grains = 150

// The grains are packed as a sunflower's seeds are, so the area that they cover shows the store.
pub fn stored_grains(face: Dial, store: Int, time: F32) -> List<Mark> {
  count = F32(store) / store_capacity * most_grains
  List.filled_by(count.ceil().to_int_clamped(0, most_grains), k => {
    out = sqrt((F32(k) + 0.5) / most_grains)
    heartbeat = 1 + sin(time * 4 - out * 4) * 0.025
    offset = direction(F32(k) * golden_angle + time * 0.06) * (out * 0.29 * heartbeat)
    color = colors.keratin.mix(colors.amber, 0.5 + out * 0.5).with_alpha(saturate(count - F32(k)))
    ink.dot(face.center + offset * face.radius, face.radius * 0.015, color)
  })
}

pub fn traveling_grains(face: Dial, forming: Row, grown: F32) -> List<Mark> {
  var grains = List<Mark>()
  for place, cell in forming.cells {
    tissue = cell else continue
    journey = fract(grown * mix(0.06, 0.11, random(place + 100)) + random(place))
    opacity =
      smoothstep(0, 0.2, journey) * smoothstep(1, 0.9, journey) * F32(tissue.dose) / full_dose
    color = colors.amber.mix(colors.tint(tissue.pigment, 80), smoothstep(0, 0.5, journey))
    grains.push(
      ink.dot(
        face.point(place, mix(0.28, 0.66, journey)),
        face.radius * 0.012,
        color.with_alpha(opacity),
      )
    )
  }

  grains
}
