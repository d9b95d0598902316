// Opening a feather for a rework, changing it and keeping it.
import ../rules/draft { Way }
import ../rules/fan { Keepsake }
import ../rules/rework { Request }
import ../rules/ring { Speck }
import ./pointing
import ./sitting
import ./spread

pub var shows_misses = true

// The feather that Rework would open.
pub live offered: Keepsake? = if spread.is_open {
  spread.chosen_feather
} else if sitting.game.is_finished() and sitting.game.mode != :watch {
  sitting.game.fan.kept.last()
} else {
  none
}

pub fn open() {
  keepsake = @offered else return
  sitting.open(keepsake.attempt)
  spread.fold()
  pointing.clear()
  @shows_misses = true
}

pub fn toggle_misses() { @shows_misses = not @shows_misses }

pub fn revise(request: Request) {
  sitting.revise(request)
  bring_into_view()
}

// Folds the fan and lets go of any trace, so that the player sees what they've asked for.
internal fn bring_into_view() {
  spread.fold()
  pointing.end_trace()
}

pub fn step_move(way: Way) {
  if sitting.game.rework?.neighbor(way) is some(id) { revise(:choose(id)) }
}

pub fn step_moment(by: Int) {
  from = sitting.game.rework?.sheet.moment else return
  revise(:go_to((from + by).clamp(0, ring.moment_count - 1)))
}

// Goes to the moment that made a speck, which stays traced. Outside a rework it does nothing.
internal fn go_to_speck(speck: Speck) { sitting.revise(:go_to(speck.origin().moment)) }

pub fn keep() {
  sitting.keep()
  spread.fold()
}
