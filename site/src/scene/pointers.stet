// Marks that draw the player's eye to a place.
import shading { Vec2, sin }
import ../rules/game { Game }
import ../rules/ring { Origin, Place, Speck }
import ./colors
import ./dial { Dial }
import ./ink { Mark }
import ./layout { Layout }
import ./probe { Subject, Trace }
import ./section { cell_height }

// A light circle with a dark edge, which shows up on any color.
fn halo(at: Vec2, radius: F32) -> List<Mark> {
  [
    ink.circle(at, radius, 3.6, colors.marrow.opaque()),
    ink.circle(at, radius, 2, colors.keratin.opaque()),
  ]
}

// Shows a guided player where to touch.
pub fn beckon(game: Game, face: Dial, time: F32) -> List<Mark> {
  some(:paint(tool, mark)) = game.awaited_move() else return []
  (throb, color) = (sin(time * 5) * 3, colors.tint(tool.pigment).opaque())
  if tool.shape.is_all_round() {
    radius = face.radius * 1.02 + throb
    return [
      ink.circle(face.center, radius, 9, colors.keratin.opaque()),
      ink.circle(face.center, radius, 6, color),
    ]
  }

  tool.places(mark).flat_map(place => {
    at = face.point(place, 0.78)
    [ink.dot(at, 19 + throb, color)] + halo(at, 19 + throb)
  })
}

// A thread from a speck to the cell that made it, and a line along the speck's barb to the shaft.
pub fn thread(found: Trace, board: Layout, time: F32) -> List<Mark> {
  held = found.subject.pose_in(board, time)
  (from, to) =
    (held.on_speck(found.speck), board.face.point(found.speck.origin().place, cell_height))
  gap = (to - from).normalize_or_zero() * 10
  strand = List.filled_by(found.speck.steps, steps => {
    ink.dot(held.on_speck(Speck { ..found.speck, steps }), 1.3, colors.keratin.opaque())
  })

  lines = [
    ink.line(from + gap, to - gap, 2.2, colors.marrow.opaque()),
    ink.line(from + gap, to - gap, 1, colors.keratin.opaque()),
  ]

  strand + lines + halo(from, 10) + halo(to, 10)
}

// The cells that a touch would paint, and where they are on each feather at this moment.
pub fn aim(game: Game, touched: Place, board: Layout, time: F32) -> List<Mark> {
  moment = game.at_ring().now() else return []
  var marks = List<Mark>()
  for place in game.tool.places(touched) {
    marks += halo(board.face.point(place, cell_height), 10)
    for subject in Subject.all {
      marks += halo(subject.pose_in(board, time).on_speck(Origin { place, moment }.speck()), 5)
    }
  }

  marks
}
