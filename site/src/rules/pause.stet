// Whether the ring is paused, and when a new feather starts to grow by itself.
must only panic explicitly

import ./follicle { Cue }
import ./mode { Mode }
import ./pulse { Tool }
import ./ring { Tick }

// A new feather starts once it has as many pulses as its target begins with. `pulses_to_start` is
// how many more that takes. A stroke counts as one, which `has_counted_stroke` sees to.
pub type Pause { pub readonly is_on: Bool, pulses_to_start: Int, has_counted_stroke: Bool = false }

// Each fresh start and each rewind has a new one, so a stroke that's held through either counts
// again. A player who's alone gets time to think. `script` has the target's moves.
pub fn Pause.new(mode: Mode, script: [Cue]) -> Pause {
  opening_pulses = script.count(cue => cue.moment == 0 and cue.move is :paint(_, _))
  Pause { is_on: mode == :solo, pulses_to_start: if mode == :watch { 0 } else { opening_pulses } }
}

pub fn Pause.turn_on(edit self) { @is_on = true }

// Once a solo player has pressed Grow, the ring has started, and no pulse undoes their next Pause.
pub fn Pause.toggle(edit self, mode: Mode) {
  @is_on = not @is_on
  if mode == :solo { @pulses_to_start = 0 }
}

// `now` is the moment that's forming, and a feather is only new at its first.
pub fn Pause.awaits_pulses(self, now: Tick?) -> Bool { now == 0 and @pulses_to_start > 0 }

pub fn Pause.begin_stroke(edit self) { @has_counted_stroke = false }

// Hears of every pulse that the player paints, including each dab of a stroke.
pub fn Pause.count_pulse(edit self, tool: Tool, now: Tick?) {
  is_dab = tool.shape == :brush
  if not @awaits_pulses(now) or (is_dab and @has_counted_stroke) { return }
  if is_dab { @has_counted_stroke = true }
  @pulses_to_start -= 1
  if @pulses_to_start == 0 { @is_on = false }
}
