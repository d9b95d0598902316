// The keyboard's shortcuts. With one hand on these, the other can stay on the ring.
import widgets/shortcuts { Command }
import ../play
import ../rules/feeding { Feeding }
import ../rules/pulse { Breadth, Pigment, Shape, Tool }

// The help has a list for each. The keys for finished feathers choose, star and rework them.
pub type Topic = finished | growing

// Where two that apply share a key, the earlier has it.
pub table Key | label: Str                        | keys: Str     | topic: Topic {
  older       | "Older feather in the spread fan" | "left"        | :finished
  newer       | "Newer feather in the spread fan" | "right"       | :finished
  star        | "Star or unstar"                  | "g"           | :finished
  open        | "Rework"                          | "o"           | :finished
  moment_back | "Previous moment"                 | "up"          | :finished
  moment_on   | "Next moment"                     | "down"        | :finished
  leap_back   | "Ten moments back"                | "pageup"      | :finished
  leap_on     | "Ten moments on"                  | "pagedown"    | :finished
  previous    | "Previous move"                   | "b"           | :finished
  next        | "Next move"                       | "n"           | :finished
  earlier     | "Earlier"                         | "shift+up"    | :finished
  later       | "Later"                           | "shift+down"  | :finished
  turn_back   | "Turn counterclockwise"           | "shift+left"  | :finished
  turn_on     | "Turn clockwise"                  | "shift+right" | :finished
  remove      | "Remove"                          | "d"           | :finished
  undo        | "Undo"                            | "z"           | :finished
  misses      | "Misses"                          | "v"           | :finished
  keep        | "Keep"                            | "k"           | :finished
  shape       | "Next pulse"                      | "q"           | :growing
  breadth     | "Next size"                       | "w"           | :growing
  pigment     | "Next pigment"                    | "e"           | :growing
  mirror      | "Mirror"                          | "m"           | :growing
  less        | "Feed less"                       | "a"           | :growing
  more        | "Feed more"                       | "s"           | :growing
  aim_back    | "Aim counterclockwise"            | "left"        | :growing
  aim_on      | "Aim clockwise"                   | "right"       | :growing
  paint       | "Paint"                           | "x"           | :growing
  trace       | "Trace a speck"                   | "t"           | :growing
  trace_up    | "Trace nearer the tip"            | "up"          | :growing
  trace_down  | "Trace nearer the quill"          | "down"        | :growing
  pause       | "Pause or grow"                   | "p"           | :growing
  inch        | "One moment"                      | "."           | :growing
  rewind      | "Rewind"                          | "r"           | :growing
  fan         | "Spread the fan"                  | "f"           | :growing
}

const all: List<Command<Key>> =
  Key.all.map(it => Command { id: it, label: it.label, keys: it.keys })

pub fn commands_for(topic: Topic) -> List<Command<Key>> { all.filter(it => it.id.topic == topic) }

// The shortcuts that apply now.
pub live commands = all.filter(command => match command.id {
  :older | :newer => play.is_fan_spread
  :star => play.can_toggle_star
  :open => play.offered is not none
  // A trace has these two arrows for itself.
  :moment_back | :moment_on => play.is_reworking and play.attention is not :tracing(_)
  else => command.id.topic == :growing or play.is_reworking
})

// The code of the key that's painting, which is held down as a pointer would be.
var held: Text? = none

// A key that's let go in another window is never reported.
task let_go_on_blur {
  run while @held is not none

  await Window.wait_for(["blur"])
  let_go()
}

pub fn release(event: KeyEvent) {
  if @held == event.code { let_go() }
}

fn hold(event: KeyEvent) {
  if event.repeat { return }
  @held = event.code
  play.press_key()
}

fn let_go() {
  @held = none
  play.release_key()
}

pub fn run(pressed: Key, event: KeyEvent) {
  tool = play.game.tool
  match pressed {
    :older => play.step_feather(:back)
    :newer => play.step_feather(:on)
    :star => play.toggle_star()
    :open => play.open()
    :moment_back => play.step_moment(-1)
    :moment_on => play.step_moment(1)
    :leap_back => play.step_moment(-10)
    :leap_on => play.step_moment(10)
    :previous => play.step_move(:back)
    :next => play.step_move(:on)
    :earlier => play.revise(:change(:shift(:back)))
    :later => play.revise(:change(:shift(:on)))
    :turn_back => play.revise(:change(:turn(:back)))
    :turn_on => play.revise(:change(:turn(:on)))
    :remove => play.revise(:change(:remove))
    :undo => play.revise(:undo)
    :misses => play.toggle_misses()
    :keep => play.keep()
    :shape => play.pick_up(Tool { ..tool, shape: after(Shape.all, Int(tool.shape)) })
    :breadth => play.pick_up(Tool { ..tool, breadth: after(Breadth.all, Int(tool.breadth)) })
    :pigment => play.pick_up(Tool { ..tool, pigment: after(Pigment.all, Int(tool.pigment)) })
    :mirror => play.pick_up(Tool { ..tool, is_mirrored: not tool.is_mirrored })
    :less => shift_feeding(-1)
    :more => shift_feeding(1)
    :aim_back => play.turn_aim(-1)
    :aim_on => play.turn_aim(1)
    :paint => hold(event)
    :trace => play.trace_next()
    :trace_up => play.move_trace(down: -1)
    :trace_down => play.move_trace(down: 1)
    :pause => play.toggle_pause()
    :inch => play.inch()
    :rewind => play.rewind()
    :fan => play.toggle_fan()
  }
}

fn after<T: Copy>(choices: [T], index: Int) -> T { choices[(index + 1) % choices.size] }

fn shift_feeding(by: Int) {
  if Feeding.all.get(Int(play.game.at_ring().feeding) + by) is some(chosen) { play.feed(chosen) }
}
