// The keyboard's shortcuts. With one hand on these, the other can stay on the ring.
import widgets/shortcuts { Command }
import ../play
import ../rules/feeding { Feeding }
import ../rules/pulse { Breadth, Pigment, Shape, Tool }

pub table Key | label: Str               | keys: Str {
  shape       | "Next pulse"             | "q"
  breadth     | "Next size"              | "w"
  pigment     | "Next pigment"           | "e"
  mirror      | "Mirror"                 | "m"
  less        | "Feed less"              | "a"
  more        | "Feed more"              | "s"
  aim_back    | "Aim counterclockwise"   | "left"
  aim_on      | "Aim clockwise"          | "right"
  paint       | "Paint"                  | "x"
  trace       | "Trace a speck"          | "t"
  trace_up    | "Trace nearer the tip"   | "up"
  trace_down  | "Trace nearer the quill" | "down"
  pause       | "Pause or grow"          | "p"
  inch        | "One moment"             | "."
  rewind      | "Rewind"                 | "r"
  fan         | "Spread the fan"         | "f"
}

pub const commands: List<Command<Key>> =
  Key.all.map(it => Command { id: it, label: it.label, keys: it.keys })

// The code of the key that's painting, which is held down as a pointer would be.
var held: Text? = none

// A key that's let go in another window is never reported.
task let_go_on_blur {
  run while @held is not none

  await Window.wait_for(["blur"])
  let_go()
}

pub fn release(event: KeyEvent) {
  if @held == event.code { let_go() }
}

fn hold(event: KeyEvent) {
  if event.repeat { return }
  @held = event.code
  play.press_key()
}

fn let_go() {
  @held = none
  play.release_key()
}

pub fn run(pressed: Key, event: KeyEvent) {
  tool = play.game.tool
  match pressed {
    :shape => play.pick_up(Tool { ..tool, shape: after(Shape.all, Int(tool.shape)) })
    :breadth => play.pick_up(Tool { ..tool, breadth: after(Breadth.all, Int(tool.breadth)) })
    :pigment => play.pick_up(Tool { ..tool, pigment: after(Pigment.all, Int(tool.pigment)) })
    :mirror => play.pick_up(Tool { ..tool, is_mirrored: not tool.is_mirrored })
    :less => shift_feeding(-1)
    :more => shift_feeding(1)
    :aim_back => play.turn_aim(-1)
    :aim_on => play.turn_aim(1)
    :paint => hold(event)
    :trace => play.trace_next()
    :trace_up => play.move_trace(down: -1)
    :trace_down => play.move_trace(down: 1)
    :pause => play.toggle_pause()
    :inch => play.inch()
    :rewind => play.rewind()
    :fan => play.toggle_fan()
  }
}

fn after<T: Copy>(choices: [T], index: Int) -> T { choices[(index + 1) % choices.size] }

fn shift_feeding(by: Int) {
  if Feeding.all.get(Int(play.game.at_ring().feeding) + by) is some(chosen) { play.feed(chosen) }
}
