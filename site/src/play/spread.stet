// Whether the fan is spread, and which of its feathers is chosen.
import ../rules/draft { Way }
import ../rules/fan { Keepsake }
import ./sitting

// `extent` follows `is_open` from 0 to 1, over a second or so.
pub var is_open = false
internal var extent = 0.0

internal var chosen_serial: Int? = none

// A feather is chosen only for as long as it's in the spread fan.
pub live chosen_feather: Keepsake? = if @is_open {
  sitting.game.fan.kept.first_where(it => it.serial == @chosen_serial)
} else {
  none
}

internal fn toggle() { (@is_open, @chosen_serial) = (not @is_open, none) }

internal fn fold() { @is_open = false }

internal fn choose(serial: Int) { @chosen_serial = serial }

// Goes round the spread fan, from either end if no feather is chosen.
pub fn step(way: Way) {
  kept = sitting.game.fan.kept
  from = kept.find_where(it => it.serial == @chosen_serial) else (if way == :on { -1 } else { 0 })
  choose(kept[(from + way.step).floor_mod(kept.size)].serial)
}

internal fn pass_time(seconds: F64) {
  @extent = (@extent + (if @is_open { seconds } else { -seconds })).clamp(0.0, 1.0)
}
