// Traces a speck on either feather back to the place and moment that made it.
import shading { Vec2 }
import ../rules/feather { Feather }
import ../rules/follicle { Follicle }
import ../rules/game { Game }
import ../rules/ring { Origin, Speck }
import ./layout { Layout }
import ./pose { Pose }

pub type Subject = unrolled | target

// A speck on one of the two feathers.
pub data Pick { subject: Subject, speck: Speck }

// `past` is the follicle as it was when it made the speck.
pub data Trace { subject: Subject, speck: Speck, past: Follicle }

// These are in moments. Down droops so far that its specks may be a long way from their row.
const tolerance: F32 = 2.5
const longest_droop = 40

pub fn Subject.pose_in(self, board: Layout, time: F32) -> Pose {
  board.swaying(if self == :unrolled { board.feather_x } else { board.target_x }, time)
}

fn Subject.feather_in(self, game: Game) -> read Feather {
  if self == :unrolled { game.unrolled().feather } else { game.target.feather }
}

pub fn pick_at(game: Game, board: Layout, time: F32, point: Vec2) -> Pick? {
  if point.x < board.tube_x { return none }
  subject: Subject = if point.x < (board.feather_x + board.target_x) / 2 {
    :unrolled
  } else {
    :target
  }

  speck = try speck_under(subject.feather_in(game), subject.pose_in(board, time), point)
  Pick { subject, speck }
}

// The speck that this origin made, or if it made none, one that's nearer to the tip or the shaft.
pub fn pick_near(game: Game, subject: Subject, origin: Origin) -> Pick? {
  spec grown = subject.feather_in(game)
  claim if grown.at(origin.speck()) is not none { result?.speck == origin.speck() }
  claim if result is some(picked) {
    picked.subject == subject and grown.at(picked.speck) is not none
  }

  rows = subject.feather_in(game).rows
  moment = try rows[..min(origin.moment + 1, rows.size)].find_last_where(made => made.reach > 0)
  steps = min(ring.steps_from_shaft(origin.place), rows[moment].reach - 1)
  place = ring.place_at(ring.side_of(origin.place), steps)
  Pick { subject, speck: Origin { place, moment }.speck() }
}

// This is none if the feather has no such speck.
pub fn trace_back(game: Game, picked: Pick) -> Trace? {
  (subject, speck) = (picked.subject, picked.speck)
  if subject.feather_in(game).at(speck) is none { return none }

  moves = if subject == :unrolled { game.unrolled().history } else { game.target.script }
  Trace { subject, speck, past: follicle.replay_into(moves, speck.origin().moment) }
}

fn speck_under(feather: Feather, held: Pose, point: Vec2) -> Speck? {
  level = (pose.length + (point.y - held.base.y) / held.scale).to_int_clamped(0, ring.moment_count)
  var nearest: Speck? = none, least = tolerance * held.scale
  for moment, row in feather.rows {
    if (moment - level).abs() > longest_droop { continue }
    for place, cell in row.cells {
      if cell is none { continue }
      speck = Origin { place, moment }.speck()
      distance = (held.on_speck(speck) - point).length()
      if distance < least { (nearest, least) = (speck, distance) }
    }
  }

  nearest
}
