// The game that's on the page, and its score. Only this file can change the game.
import ../rules/fan { Attempt }
import ../rules/feeding { Feeding }
import ../rules/game { Game, Pace }
import ../rules/likeness { Percent, likeness }
import ../rules/mode { Mode }
import ../rules/pulse { Tool }
import ../rules/rework { Request }
import ../rules/ring { Place }

pub var game = Game()
pub live is_reworking = @game.rework is not none

// Scoring reads every speck, so it's done for each moment and not for each frame.
pub var score: Percent = 100

task keep_score {
  restart on @game.follicle.feather.rows.size, @game.edition

  @score = likeness(@game.unrolled().feather, @game.target.feather)
}

// ## Controls that change only the game

pub fn choose_pace(chosen: Pace) { @game.choose_pace(chosen) }

pub fn turn_target(by: Int) { @game.choose_target(max(@game.number + by, 0)) }

pub fn start_over() { @game.start_over() }

pub fn rewind() { @game.rewind() }

pub fn toggle_pause() { @game.toggle_pause() }

pub fn inch() { @game.inch() }

pub fn pick_up(chosen: Tool) { @game.pick_up(chosen) }

// ## The game's part in the jobs of the other files here

internal fn begin(earlier: [Attempt]) { @game = Game(earlier: earlier) }

internal fn set_star(serial: Int, is_starred: Bool) { @game.set_star(serial, is_starred) }

internal fn pass_time(seconds: F64) { @game.pass_time(seconds) }

internal fn skip_farewell() { @game.skip_farewell() }

internal fn choose_mode(chosen: Mode) { @game.choose_mode(chosen) }

internal fn feed(chosen: Feeding) { @game.feed(chosen) }

internal fn touch(place: Place) { @game.touch(place) }

internal fn drag(place: Place?) { @game.drag(place) }

internal fn lift() { @game.lift() }

internal fn open(attempt: Attempt) { @game.open(attempt) }

internal fn revise(request: Request) { @game.revise(request) }

internal fn keep() { @game.keep() }
