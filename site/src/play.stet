// The page's state, and all the ways in which a person can change it.
import shading { Vec2, vec2 }
import ./rules/feeding { Feeding }
import ./rules/game { Game, Mode, Pace }
import ./rules/likeness { Percent, likeness }
import ./rules/pulse { Tool }
import ./scene/layout { Layout }

pub var game = Game()
var aspect: F32 = 1.875

// Where the pointer is on the board.
var pointer: Vec2? = none

pub live board = Layout(@aspect)
pub live aimed_place = if @pointer is some(at) { @board.face.place_under(at) } else { none }

// Scoring reads every speck, so it's done for each moment and not for each frame.
pub var score: Percent = 100

task keep_score {
  restart on @game.follicle.feather.rows.size, @game.edition

  @score = likeness(@game.follicle.feather, @game.target.feather)
}

pub fn resize(new_aspect: F32) { @aspect = new_aspect }

pub fn pass_time(seconds: F64) { @game.pass_time(seconds) }

pub fn choose_mode(chosen: Mode) { @game.choose_mode(chosen) }

pub fn choose_pace(chosen: Pace) { @game.choose_pace(chosen) }

pub fn turn_target(by: Int) { @game.choose_target(max(@game.number + by, 0)) }

pub fn start_over() { @game.start_over() }

pub fn rewind() { @game.rewind() }

pub fn toggle_pause() { @game.toggle_pause() }

pub fn inch() { @game.inch() }

pub fn pick_up(chosen: Tool) { @game.pick_up(chosen) }

pub fn feed(chosen: Feeding) { @game.feed(chosen) }

pub fn point(event: PointerEvent) {
  share = vec2(F32(event.x / max(event.width, 1.0)), F32(event.y / max(event.height, 1.0)))
  @pointer = @board.from_canvas(share)
  @game.drag(@aimed_place)
}

pub fn press(event: PointerEvent) {
  point(event)
  if @aimed_place is some(place) { @game.touch(place) }
}

pub fn release() { @game.lift() }
