// Marks that draw the player's eye to a place.
import shading { Vec2, sin }
import ../rules/game { Game }
import ./colors
import ./dial { Dial }
import ./ink { Mark }

// A light circle with a dark edge, which shows up on any color.
fn halo(at: Vec2, radius: F32) -> List<Mark> {
  [
    ink.circle(at, radius, 3.6, colors.marrow.opaque()),
    ink.circle(at, radius, 2, colors.keratin.opaque()),
  ]
}

// Shows a guided player where to touch.
pub fn beckon(game: Game, face: Dial, time: F32) -> List<Mark> {
  some(:paint(tool, mark)) = game.awaited_move() else return []
  (throb, color) = (sin(time * 5) * 3, colors.tint(tool.pigment).opaque())
  if tool.shape.is_all_round() {
    radius = face.radius * 0.74 + throb
    return [ink.circle(face.center, radius, 9, colors.keratin.opaque()), ink.circle(face.center, radius, 6, color)]
  }

  tool.places(mark).flat_map(place => {
    at = face.point(place, 0.78)
    [ink.dot(at, 19 + throb, color)] + halo(at, 19 + throb)
  })
}
