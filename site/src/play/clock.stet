// What the passing of time does at each frame, and when the feather waits.
import ./controls
import ./picture
import ./pointing
import ./sitting
import ./spread

pub fn pass_time(seconds: F64) {
  picture.pass_time(seconds)
  spread.pass_time(seconds)
  pointing.end_trace_at_rest()
  if not is_looking_away() { sitting.pass_time(seconds) }

  // The player's time stands still while the fan is spread, and their feather mustn't miss it.
  if spread.is_open and sitting.game.mode != :watch { sitting.skip_farewell() }
}

// A player's feather mustn't run on while they can't attend to it.
fn is_looking_away() -> Bool {
  pointing.attention is :tracing(_)
    or ((spread.is_open or controls.shows_help) and sitting.game.mode != :watch)
}
