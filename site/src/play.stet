// The page's state, and all the ways in which a person can change it.
import shading { Vec2, vec2 }
import ./album/album
import ./album/forms { Saved }
import ./rules/draft { Way }
import ./rules/fan { Keepsake }
import ./rules/feeding { Feeding }
import ./rules/game { Game, Pace }
import ./rules/likeness { Percent, likeness }
import ./rules/mode { Mode }
import ./rules/pulse { Tool }
import ./rules/rework { Request }
import ./rules/ring { Origin, Place }
import ./scene/layout { Layout }
import ./scene/probe { Pick, Subject }
import ./scene/scene { Attention }
import ./scene/train

// Growth waits for a trace, so a pointer that's left on a feather lets go after this long.
const trace_seconds = 5.0

// The game begins once the saved feathers have been read, which takes a moment.
pub var game = Game()
pub var has_begun = false
pub live is_reworking = @game.rework is not none
var canvas_size = vec2(1500, 800)

// Where the player is pointing. A trace is worked out from this, so it keeps up with the game.
type Focus = nothing | ring(Place) | feather(Pick)
var focus = Focus.nothing

pub live attention: Attention = match @focus {
  :ring(place) => :aiming(place)
  :feather(picked) if probe.trace_back(@game, picked) is some(found) => :tracing(found)
  else => :nothing
}

// A stroke belongs to the hand that began it, until it ends.
type Hand = pointer(id: Int) | keyboard
var latest_hand = Hand.keyboard
live brush_hand: Hand? = if @game.is_brush_held() { @latest_hand } else { none }

pub var time = 0.0
var pointed_at = 0.0
pub var shows_help = false
pub var shows_misses = true

// `spread` follows `is_fan_spread` over a second or so.
pub var is_fan_spread = false
var spread = 0.0

// The feather that's chosen in the spread fan, for as long as it's there.
var chosen_serial: Int? = none

pub live chosen_feather: Keepsake? = if @is_fan_spread {
  @game.fan.kept.first_where(it => it.serial == @chosen_serial)
} else {
  none
}

pub live board = Layout(@canvas_size, is_reworking: @is_reworking).spread(F32(@spread))

// Scoring reads every speck, so it's done for each moment and not for each frame.
pub var score: Percent = 100

// How each of the player's feathers is saved, by its serial.
var saves = Map<Int, Saved>()

task begin {
  run while not album.is_loading and not @has_begun

  for index, it in album.roll.feathers { @saves[game.serial_of_earlier(index)] = it }
  (@game, @has_begun) = (Game(earlier: album.roll.feathers.map(it => it.attempt.value)), true)
}

task keep_score {
  restart on @game.follicle.feather.rows.size, @game.edition

  @score = likeness(@game.unrolled().feather, @game.target.feather)
}

task keep_finished_feather {
  run while @game.is_finished()

  if @game.fan.kept.last() is some(newest) and newest.maker == :player {
    @saves[newest.serial] = album.keep(newest.attempt)
  }
}

pub fn resize(size: Vec2) { @canvas_size = size }

pub fn pass_time(seconds: F64) {
  @time += seconds
  @spread = (@spread + (if @is_fan_spread { seconds } else { -seconds })).clamp(0.0, 1.0)
  if @focus is :feather(_) and @time > @pointed_at + trace_seconds { @focus = :nothing }
  if not is_looking_away() { @game.pass_time(seconds) }

  // The player's time stands still while the fan is spread, and their feather mustn't miss it.
  if @is_fan_spread and @game.mode != :watch { @game.skip_farewell() }
}

// A player's feather mustn't run on while they can't attend to it.
fn is_looking_away() -> Bool {
  @attention is :tracing(_) or ((@is_fan_spread or @shows_help) and @game.mode != :watch)
}

pub fn show_help(is_shown: Bool) { @shows_help = is_shown }

pub fn toggle_fan() {
  (@is_fan_spread, @focus, @chosen_serial) = (not @is_fan_spread, :nothing, none)
}

// Goes round the spread fan, from either end if no feather is chosen.
pub fn step_feather(way: Way) {
  kept = @game.fan.kept
  from = kept.find_where(it => it.serial == @chosen_serial) else (if way == :on { -1 } else { 0 })
  @chosen_serial = kept[(from + way.step).floor_mod(kept.size)].serial
}

pub fn choose_mode(chosen: Mode) {
  @game.choose_mode(chosen)
  @is_fan_spread = false
}

pub fn choose_pace(chosen: Pace) { @game.choose_pace(chosen) }

pub fn turn_target(by: Int) { @game.choose_target(max(@game.number + by, 0)) }

pub fn start_over() { @game.start_over() }

pub fn rewind() { @game.rewind() }

pub fn toggle_pause() { @game.toggle_pause() }

pub fn inch() { @game.inch() }

pub fn pick_up(chosen: Tool) { @game.pick_up(chosen) }

pub fn feed(chosen: Feeding) {
  @game.feed(chosen)
  if @is_reworking { show_rework() }
}

fn on_board(event: PointerEvent) -> Vec2 {
  share = vec2(F32(event.x / max(event.width, 1.0)), F32(event.y / max(event.height, 1.0)))
  @board.from_canvas(share)
}

pub type Motion = down | move | up | away

// All that a pointer does on the picture comes through here.
pub fn follow_pointer(event: PointerEvent, motion: Motion) {
  is_ignored = match @brush_hand {
    some(:pointer(id)) => event.id != id
    // A mouse can still steer the brush that a key holds down.
    some(:keyboard) => event.touch
    none => false
  }

  if is_ignored { return }
  match motion {
    :down => press(event)
    :move => point(event)
    :up => @game.lift()
    :away => leave()
  }
}

fn point(event: PointerEvent) {
  if @is_fan_spread { return }
  at = on_board(event)
  @pointed_at = @time
  @focus = if @board.face.place_under(at) is some(place) {
    :ring(place)
  } else if probe.pick_at(@game, @board, F32(@time), at) is some(picked) {
    :feather(picked)
  } else {
    :nothing
  }

  @game.drag(@attention.place())
}

// In the spread fan, a press chooses a feather, or folds the fan if it's on none.
fn press(event: PointerEvent) {
  @latest_hand = :pointer(event.id)
  point(event)
  touch()
  if @is_fan_spread {
    @chosen_serial =
      train.feather_under(@game.fan, @chosen_serial, @board, F32(@time), on_board(event))
    @is_fan_spread = @chosen_serial is not none
  }
}

fn leave() {
  @game.lift()
  @focus = :nothing
}

pub fn press_key() {
  if @brush_hand is none { @latest_hand = :keyboard }
  touch()
}

pub fn release_key() {
  if @brush_hand is some(:keyboard) { @game.lift() }
}

// Moves the aim round the ring, for someone who's using the keyboard. It starts at the shaft.
pub fn turn_aim(by: Int) {
  if @attention is :tracing(_) { return move_trace(across: by) }
  from = @attention.place() else ring.places_per_side
  (@focus, @is_fan_spread) = (:ring((from + by).floor_mod(ring.place_count)), false)
  @game.drag(@attention.place())
}

fn touch() {
  match @attention {
    :aiming(place) => @game.touch(place)
    :tracing(found) => @game.revise(:go_to(found.speck.origin().moment))
    :nothing => {}
  }
}

// Goes from the ring to the unrolled feather, on to the target, and back to the ring.
pub fn trace_next() {
  if @attention is :tracing(found) {
    origin = found.speck.origin()
    if found.subject == :target {
      @focus = :ring(origin.place)
    } else {
      trace_near(:target, origin)
    }

    return
  }

  place = @attention.place() else ring.places_per_side
  moment = @game.at_ring().now() else (ring.moment_count - 1)
  has_grown = @game.unrolled().now() != 0
  trace_near(if has_grown { :unrolled } else { :target }, Origin { place, moment })
}

pub fn move_trace(across: Int = 0, down: Int = 0) {
  :tracing(found) = @attention else return
  from = found.speck.origin()
  place = (from.place + across).clamp(0, ring.place_count - 1)
  moment = (from.moment + down).clamp(0, ring.moment_count - 1)
  trace_near(found.subject, Origin { place, moment })
}

fn trace_near(subject: Subject, origin: Origin) {
  picked = probe.pick_near(@game, subject, origin) else panic("Every feather begins with a tip.")
  (@focus, @pointed_at, @is_fan_spread) = (:feather(picked), @time, false)
}

// ## Stars

// Another tab may have stars on feathers that this one doesn't show.
pub live is_out_of_stars = album.starred.size >= fan.most_starred

// Stars that can't be read can't be counted.
pub live can_toggle_star = @chosen_feather is some(chosen)
  and chosen.maker == :player
  and not album.is_unavailable
  and (chosen.attempt.is_starred or not @is_out_of_stars)

pub fn toggle_star() {
  if @can_toggle_star and @chosen_feather is some(chosen) {
    saved = @saves.get(chosen.serial) else panic("A feather is saved as soon as it's finished.")
    album.set_star(saved, not chosen.attempt.is_starred)
  }
}

// The fan has the album's stars, whichever tab gave them. Unstarring comes first, to free a star.
task follow_stars {
  restart on album.starred

  for is_starred in [false, true] {
    for serial, saved in @saves {
      if album.starred.has(saved.key) == is_starred { @game.set_star(serial, is_starred) }
    }
  }
}

// ## Reworking

// The feather that Rework would open.
pub live offered: Keepsake? = if @is_fan_spread {
  @chosen_feather
} else if @game.is_finished() and @game.mode != :watch {
  @game.fan.kept.last()
} else {
  none
}

pub fn open() {
  keepsake = @offered else return
  @game.open(keepsake.attempt)
  (@is_fan_spread, @focus, @shows_misses) = (false, :nothing, true)
}

pub fn toggle_misses() { @shows_misses = not @shows_misses }

pub fn revise(request: Request) {
  @game.revise(request)
  show_rework()
}

// Folds the fan and lets go of any trace, so that the player sees what they've asked for.
fn show_rework() {
  @is_fan_spread = false
  if @focus is :feather(_) { @focus = :nothing }
}

pub fn step_move(way: Way) {
  if @game.rework?.neighbor(way) is some(id) { revise(:choose(id)) }
}

pub fn step_moment(by: Int) {
  from = @game.rework?.sheet.moment else return
  revise(:go_to((from + by).clamp(0, ring.moment_count - 1)))
}

pub fn keep() {
  @game.keep()
  @is_fan_spread = false
}
