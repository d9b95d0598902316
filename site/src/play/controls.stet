// The controls that change more than one part of the page's state, and the help, which stops time.
import ../rules/feeding { Feeding }
import ../rules/mode { Mode }
import ./pointing
import ./reworking
import ./sitting
import ./spread

pub var shows_help = false

pub fn show_help(is_shown: Bool) { @shows_help = is_shown }

pub fn toggle_fan() {
  spread.toggle()
  pointing.clear()
}

pub fn choose_mode(chosen: Mode) {
  sitting.choose_mode(chosen)
  spread.fold()
}

pub fn feed(chosen: Feeding) {
  sitting.feed(chosen)
  if sitting.is_reworking { reworking.bring_into_view() }
}
