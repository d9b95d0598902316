// The line under the ring, which says what's happening or what to do.
import ../rules/draft { Gesture }
import ../rules/fan { Keepsake }
import ../rules/follicle { Move }
import ../rules/game { Game }
import ../rules/likeness { likeness }
import ../rules/ring { Speck }
import ../rules/target { Target }

pub fn of(game: Game) -> Text {
  if game.rework is some(open) {
    return of_move(open.chosen() else return "Choose a move, or paint a new one.")
  }

  if game.has_reached_fan() { return "The feather has joined the fan." }
  if game.is_finished() {
    return "The tube splits along its seam, and the feather unrolls."
  }

  if game.mode == :watch { return "{game.target.note} Touch the ring to take over." }
  if game.awaited_move() is some(move) { return instruction(move) }
  if game.is_blank() and game.awaits_pulses() {
    return "Touch the ring to begin. A wash makes a good start."
  }

  if game.pause.is_on { return "Paused. You can still paint the ring." }
  if game.follicle.feeding == :hungry { return "Hunger is marking every barb on the ring." }
  if is_running_low(game) { return "Pigment is running low, so the colors are paler." }
  game.target.note
}

pub fn of_speck(speck: Speck) -> Text {
  (barb, cell, moment) = (speck.barb() + 1, speck.steps + 1, speck.origin().moment + 1)
  "This speck of barb {barb} was made by cell {cell} on the {speck.side.name}, at moment {moment}."
}

pub fn of_feather(keepsake: Keepsake) -> Text {
  maker = if keepsake.maker == :bird { "The bird's" } else { "Yours" }
  target = Target.numbered(keepsake.attempt.target else return "{maker}, from an older save.")
  score = likeness(follicle.replay(keepsake.attempt.moves).feather, target.feather)
  "{maker}, for the {target.name}, at {score}%."
}

pub fn of_move(gesture: Gesture) -> Text {
  name: Text = match gesture.move {
    :feed(feeding) => feeding.label
    :paint(tool, _) => "{tool.breadth.label} {tool.pigment.name} {tool.shape.name}"
  }

  (first, last) = (gesture.first + 1, gesture.last + 1)
  if first == last { "{name}, moment {first}" } else { "{name}, moments {first} to {last}" }
}

fn instruction(move: Move) -> Text {
  match move {
    :feed(feeding) => "Now change the feeding to {feeding.label}."
    :paint(tool, _) if tool.shape == :brush => "Hold the {tool.pigment.name} brush on the mark."
    :paint(tool, _) => {
      spot = if tool.shape.is_all_round() { "the ring anywhere" } else { "the mark" }
      "Touch {spot} for a {tool.breadth.name} {tool.pigment.name} {tool.shape.name}."
    }
  }
}

fn is_running_low(game: Game) -> Bool {
  latest = game.follicle.feather.rows.last() else return false
  latest.cells.any(cell => cell is some(tissue) and tissue.pigment != :white and tissue.dose < 75)
}
