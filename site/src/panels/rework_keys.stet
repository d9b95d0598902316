// The shortcuts for choosing a feather, and starring or reworking it. While they apply, they come
// before the rest.
import widgets/shortcuts { Command }
import ../play

pub table Key | label: Str                        | keys: Str {
  older       | "Older feather in the spread fan" | "left"
  newer       | "Newer feather in the spread fan" | "right"
  star        | "Star or unstar"                  | "g"
  open        | "Rework"                          | "o"
  moment_back | "Previous moment"                 | "up"
  moment_on   | "Next moment"                     | "down"
  leap_back   | "Ten moments back"                | "pageup"
  leap_on     | "Ten moments on"                  | "pagedown"
  previous    | "Previous move"                   | "b"
  next        | "Next move"                       | "n"
  earlier     | "Earlier"                         | "shift+up"
  later       | "Later"                           | "shift+down"
  turn_back   | "Turn counterclockwise"           | "shift+left"
  turn_on     | "Turn clockwise"                  | "shift+right"
  remove      | "Remove"                          | "d"
  undo        | "Undo"                            | "z"
  misses      | "Misses"                          | "v"
  keep        | "Keep"                            | "k"
}

pub const all: List<Command<Key>> =
  Key.all.map(it => Command { id: it, label: it.label, keys: it.keys })

pub live commands = all.filter(command => match command.id {
  :older | :newer => play.is_fan_spread
  :star => play.can_toggle_star
  :open => play.offered is not none
  // A trace has these two arrows for itself.
  :moment_back | :moment_on => play.is_reworking and play.attention is not :tracing(_)
  else => play.is_reworking
})

pub fn run(pressed: Key) {
  match pressed {
    :older => play.step_feather(:back)
    :newer => play.step_feather(:on)
    :star => play.toggle_star()
    :open => play.open()
    :moment_back => play.step_moment(-1)
    :moment_on => play.step_moment(1)
    :leap_back => play.step_moment(-10)
    :leap_on => play.step_moment(10)
    :previous => play.step_move(:back)
    :next => play.step_move(:on)
    :earlier => play.revise(:change(:shift(:back)))
    :later => play.revise(:change(:shift(:on)))
    :turn_back => play.revise(:change(:turn(:back)))
    :turn_on => play.revise(:change(:turn(:on)))
    :remove => play.revise(:change(:remove))
    :undo => play.revise(:undo)
    :misses => play.toggle_misses()
    :keep => play.keep()
  }
}
