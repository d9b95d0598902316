// The keyboard's shortcuts. With one hand on these, the other can stay on the ring.
import widgets/shortcuts { Command }
import ../play/controls
import ../play/hands
import ../play/keeping
import ../play/pointing
import ../play/reworking
import ../play/sitting
import ../play/spread
import ../rules/feeding { Feeding }
import ../rules/pulse { Breadth, Pigment, Shape, Tool }

// The help has a list for each. The keys for finished feathers choose, star and rework them.
pub type Topic = finished | growing

// Where two that apply share a key, the earlier has it.
pub table Key | label: Str                        | keys: Str     | topic: Topic {
  older       | "Older feather in the spread fan" | "left"        | :finished
  newer       | "Newer feather in the spread fan" | "right"       | :finished
  star        | "Star or unstar"                  | "g"           | :finished
  open        | "Rework"                          | "o"           | :finished
  moment_back | "Previous moment"                 | "up"          | :finished
  moment_on   | "Next moment"                     | "down"        | :finished
  leap_back   | "Ten moments back"                | "pageup"      | :finished
  leap_on     | "Ten moments on"                  | "pagedown"    | :finished
  previous    | "Previous move"                   | "b"           | :finished
  next        | "Next move"                       | "n"           | :finished
  earlier     | "Earlier"                         | "shift+up"    | :finished
  later       | "Later"                           | "shift+down"  | :finished
  turn_back   | "Turn counterclockwise"           | "shift+left"  | :finished
  turn_on     | "Turn clockwise"                  | "shift+right" | :finished
  remove      | "Remove"                          | "d"           | :finished
  undo        | "Undo"                            | "z"           | :finished
  misses      | "Misses"                          | "v"           | :finished
  keep        | "Keep"                            | "k"           | :finished
  shape       | "Next pulse"                      | "q"           | :growing
  breadth     | "Next size"                       | "w"           | :growing
  pigment     | "Next pigment"                    | "e"           | :growing
  mirror      | "Mirror"                          | "m"           | :growing
  less        | "Feed less"                       | "a"           | :growing
  more        | "Feed more"                       | "s"           | :growing
  aim_back    | "Aim counterclockwise"            | "left"        | :growing
  aim_on      | "Aim clockwise"                   | "right"       | :growing
  paint       | "Paint"                           | "x"           | :growing
  trace       | "Trace a speck"                   | "t"           | :growing
  trace_up    | "Trace nearer the tip"            | "up"          | :growing
  trace_down  | "Trace nearer the quill"          | "down"        | :growing
  pause       | "Pause or grow"                   | "p"           | :growing
  inch        | "One moment"                      | "."           | :growing
  rewind      | "Rewind"                          | "r"           | :growing
  fan         | "Spread the fan"                  | "f"           | :growing
}

const all: List<Command<Key>> =
  Key.all.map(it => Command { id: it, label: it.label, keys: it.keys })

pub fn commands_for(topic: Topic) -> List<Command<Key>> { all.filter(it => it.id.topic == topic) }

// The shortcuts that apply now.
pub live commands = all.filter(command => match command.id {
  :older | :newer => spread.is_open
  :star => keeping.can_toggle_star
  :open => reworking.offered is not none
  // A trace has these two arrows for itself.
  :moment_back | :moment_on => sitting.is_reworking and pointing.attention is not :tracing(_)
  else => command.id.topic == :growing or sitting.is_reworking
})

pub fn run(pressed: Key, event: KeyEvent) {
  tool = sitting.game.tool
  match pressed {
    :older => spread.step(:back)
    :newer => spread.step(:on)
    :star => keeping.toggle_star()
    :open => reworking.open()
    :moment_back => reworking.step_moment(-1)
    :moment_on => reworking.step_moment(1)
    :leap_back => reworking.step_moment(-10)
    :leap_on => reworking.step_moment(10)
    :previous => reworking.step_move(:back)
    :next => reworking.step_move(:on)
    :earlier => reworking.revise(:change(:shift(:back)))
    :later => reworking.revise(:change(:shift(:on)))
    :turn_back => reworking.revise(:change(:turn(:back)))
    :turn_on => reworking.revise(:change(:turn(:on)))
    :remove => reworking.revise(:change(:remove))
    :undo => reworking.revise(:undo)
    :misses => reworking.toggle_misses()
    :keep => reworking.keep()
    :shape => sitting.pick_up(Tool { ..tool, shape: after(Shape.all, Int(tool.shape)) })
    :breadth => sitting.pick_up(Tool { ..tool, breadth: after(Breadth.all, Int(tool.breadth)) })
    :pigment => sitting.pick_up(Tool { ..tool, pigment: after(Pigment.all, Int(tool.pigment)) })
    :mirror => sitting.pick_up(Tool { ..tool, is_mirrored: not tool.is_mirrored })
    :less => shift_feeding(-1)
    :more => shift_feeding(1)
    :aim_back => hands.move_sideways(-1)
    :aim_on => hands.move_sideways(1)
    :paint => hands.put_paint_key_down(event)
    :trace => pointing.trace_next()
    :trace_up => pointing.move_trace(down: -1)
    :trace_down => pointing.move_trace(down: 1)
    :pause => sitting.toggle_pause()
    :inch => sitting.inch()
    :rewind => sitting.rewind()
    :fan => controls.toggle_fan()
  }
}

fn after<T: Copy>(choices: [T], index: Int) -> T { choices[(index + 1) % choices.size] }

fn shift_feeding(by: Int) {
  if Feeding.all.get(Int(sitting.game.at_ring().feeding) + by) is some(chosen) {
    controls.feed(chosen)
  }
}
