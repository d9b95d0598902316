// A sitting at the ring: which feather is growing, how fast, and who's making the moves.
must only panic explicitly

import ./birds { Bird }
import ./fan { Attempt, Fan, Maker }
import ./feeding { Feeding }
import ./follicle { Cue, Follicle, Move }
import ./mode { Mode }
import ./pause { Pause }
import ./pulse { Tool }
import ./rework { Request, Rework }
import ./ring { Place, Tick }
import ./stroke { Stroke }
import ./target { Target }

part hands
part watching

pub table Pace | label: Str | moments_per_second: F64 {
  slow         | "Slow"     | 3.0
  steady       | "Steady"   | 9.0
  fast         | "Fast"     | 24.0
}

const rewind_moments = 20

// A guided touch counts if it's within this many places of its mark.
const forgiveness = 5

// How long it takes a finished feather to unroll and leave.
pub const farewell_seconds = 5.0

// `progress` is how much of the present moment has passed, and `cues_done` how many of the target's
// moves have been made. `edition` changes whenever the follicle's forecast may have. `tool` follows
// the bird's until the player picks one in Watch, which `has_watcher_picked` records. During a
// `rework`, the follicle stands empty.
pub type Game {
  pub readonly number: Size = 0,
  pub readonly target: Target = Target.numbered(0),
  pub readonly follicle: Follicle = Follicle(),
  pub readonly fan: Fan = Fan(),
  pub readonly rework: Rework? = none,
  pub readonly mode: Mode = :watch,
  pub readonly tool: Tool = Tool { shape: :bar, breadth: :medium, pigment: :black },
  pub readonly pace: Pace = :steady,
  pub readonly pause: Pause = Pause(:watch, []),
  pub readonly progress: F64 = 0.0,
  pub readonly seconds_finished: F64 = 0.0,
  pub readonly edition: Int = 0,
  cues_done: Size = 0,
  stroke: Stroke? = none,
  has_watcher_picked: Bool = false,
}
  // A feather joins the fan as it's finished, and nothing else but a star changes the fan.
  claim every method except [set_star] { joins_the_fan_once(old self, self) }
  // A starred feather stays, with its star, until it's unstarred.
  claim every method except [set_star] {
    every was in old @fan.kept {
      not was.attempt.is_starred or (any still in @fan.kept { identical(still, was) })
    }
  }
  // Only a rewind, a fresh start or a rework takes back any of a feather that's still growing.
  claim every method except [start_over, rewind, go_back_to, choose_target, choose_mode, open] {
    (old self).is_finished() or has_only_grown(old self, self)
  }
  // Nothing grows during a rework, and only Keep ends one with a new feather in the fan.
  claim if @rework is not none {
    @mode == :solo and @stroke is none and @follicle.feather.rows.is_empty()
  }
  claim every pub method except [keep, set_star] {
    if old @rework is not none { identical(@fan, old @fan) }
  }
  // The target stays as it is, unless another is chosen or comes with another feather.
  claim every pub method except [choose_target, open] {
    if old @rework is not none { @number == old @number and identical(@target, old @target) }
  }
  // Nobody else paints while the bird is making the moves.
  claim if @mode == :watch { @stroke is none }
  // The bird's work becomes the player's only by a touch or a feeding.
  claim every pub method except [touch, feed] {
    if old @mode == :watch and @mode != :watch {
      @follicle.feather.rows.is_empty() and @follicle.history.is_empty()
    }
  }
  // Whatever a watcher does, the bird makes every move of the target, and no other.
  claim every pub method {
    if keeps_to_the_script(old self) { keeps_to_the_script(self) }
  }

spec fn joins_the_fan_once(before: Game, after: Game) -> Bool {
  if not after.is_finished() { return identical(after.fan, before.fan) }
  if before.is_finished() {
    return identical(after.fan, before.fan) and identical(after.follicle, before.follicle)
  }

  maker = if after.mode == :watch { Maker.bird } else { :player }
  attempt = Attempt { moves: after.follicle.history, target: after.number }
  fan.has_gained(before.fan, after.fan, maker, attempt)
}

spec fn has_only_grown(before: Game, after: Game) -> Bool {
  (earlier, later) = (before.follicle.feather.rows, after.follicle.feather.rows)
  earlier.size <= later.size and identical(earlier, later[..earlier.size])
}

// The bird has grown a few feathers and begun another, so that there's something to see at once.
// `earlier` has the player's feathers from other visits.
pub fn Game.new(earlier: [Attempt] = []) -> Game {
  claim is_chosen_from(result.fan.made_by(:player), earlier)
  claim has_their_serials(result.fan, earlier)
  claim keeps_to_the_script(result)

  var game = Game {}
  for bird in [Bird.guineafowl, :pheasant, :jay, :argus, :macaw] {
    game.fan.add(:bird, Attempt { moves: bird.script(), target: Int(bird) })
  }

  for done, attempt in earlier {
    invariant is_chosen_from(game.fan.made_by(:player), earlier[..done])
    invariant game.fan.joined() == serial_of_earlier(done)
    invariant has_their_serials(game.fan, earlier)

    proof choosing_one_more(game.fan, earlier, done)
    is_starred = attempt.is_starred and game.fan.has_spare_star()
    game.fan.add(:player, Attempt { ..attempt, is_starred })
  }

  game.start_over()
  for _ in 0..72 { game.step() }
  game
}

// The serial that `Game.new` gives to one of the earlier feathers. The bird's five come first.
pub fn serial_of_earlier(index: Size) -> Int { 5 + index }

// Whether `own` has all the starred feathers, and as many of the newest others as make fifteen.
// Only tabs that don't hear of each other's stars can save more than fourteen.
spec fn is_chosen_from(own: [Attempt], earlier: [Attempt]) -> Bool {
  stars = fan.starred(earlier)
  stars.size > 14
    or (fan.starred(own) == stars
      and fan.unstarred(own) == fan.newest(15 - stars.size, fan.unstarred(earlier)))
}

proof fn choosing_one_more(held: Fan, earlier: [Attempt], done: Int) {
  spec own = held.made_by(:player)

  require 0 <= done < earlier.size and is_chosen_from(own, earlier[..done])

  claim is_chosen_from(fan.with_room(own) + [earlier[done]], earlier[..done + 1])
  claim if fan.starred(earlier[..done + 1]).size <= 14 and earlier[done].is_starred {
    held.has_spare_star()
  }

  prove fan.starred(own).size == held.kept.count(it => it.attempt.is_starred)
  fan.what_stays(own)
}

// The page finds a feather's save by its serial. Serials rise, so the feathers are in order too.
spec fn has_their_serials(held: Fan, earlier: [Attempt]) -> Bool {
  every it in held.kept {
    it.maker == :bird
      or (earlier.get(it.serial - serial_of_earlier(0)) is some(saved)
        and saved.moves == it.attempt.moves
        and saved.target == it.attempt.target)
  }
}

pub fn Game.set_star(edit self, serial: Int, is_starred: Bool) {
  claim identical(self, Game { ..old self, fan: @fan })
  claim fan.has_set_star(old @fan, @fan, serial, is_starred)

  @fan.set_star(serial, is_starred)
}

pub fn Game.start_over(edit self) {
  claim keeps_to_the_script(self) and @rework is none

  (@has_watcher_picked, @rework) = (false, none)
  @go_back_to(0)
}

// A finished feather has joined the fan, so it's too late to take it back.
pub fn Game.rewind(edit self) {
  spec before = old @follicle
  spec back = max(before.feather.rows.size - 20, 0)
  claim if before.feather.is_finished() {
    identical(self, old self)
  } else {
    identical(@follicle.feather.rows, before.feather.rows[..back])
  }

  // Only the bird makes any move again by itself.
  claim if not before.feather.is_finished() and @mode != :watch {
    @follicle.history == follicle.made_before(before.history, back)
  }

  if @follicle.now() is some(moment) { @go_back_to(max(moment - rewind_moments, 0)) }
}

// Takes back all the moves from this moment on.
fn Game.go_back_to(edit self, moment: Tick) {
  spec before = old @follicle

  proved require moment <= @follicle.feather.rows.size
  claim identical(@follicle.feather.rows, before.feather.rows[..moment])
  claim if @mode != :watch {
    @follicle.history == follicle.made_before(before.history, moment)
  }

  claim @mode == old @mode and @number == old @number and identical(@target, old @target)
  claim if moment == 0 or keeps_to_the_script(old self) { keeps_to_the_script(self) }

  @follicle = follicle.replay(@follicle.history, moments: moment)
  proof follicle.the_same_moves_grow_the_same_rows(
    @follicle.feather.rows, before.feather.rows, before.history,
  )
  proof earlier_moves_come_first(@target.script, min(@cues_done, @target.script.size), moment)
  @cues_done = @target.script.count(cue => cue.moment < moment)
  (@progress, @seconds_finished, @pause) = (0.0, 0.0, Pause(@mode, @target.script))
  @edition += 1
  @take_cues()
}

pub fn Game.choose_pace(edit self, chosen: Pace) { @pace = chosen }

pub fn Game.toggle_pause(edit self) { @pause.toggle(@mode) }

// Grows a single moment, and stops there.
pub fn Game.inch(edit self) {
  @pause.turn_on()
  @progress = 0.0
  @step()
}

pub fn Game.choose_target(edit self, number: Size) {
  claim @number == number and identical(@target, Target.numbered(number))
  claim @follicle.feather.rows.is_empty() and (@mode == :watch or @follicle.history.is_empty())

  (@number, @target) = (number, Target.numbered(number))
  @start_over()
}

pub fn Game.choose_mode(edit self, chosen: Mode) {
  if chosen == @mode { return }
  (@mode, @stroke, @rework) = (chosen, none, none)
  @start_over()
}

pub fn Game.is_blank(self) -> Bool {
  @follicle.now() == 0 and @follicle.history.all(cue => cue.move is :feed(_))
}

pub fn Game.awaits_pulses(self) -> Bool { @pause.awaits_pulses(@follicle.now()) }

pub fn Game.is_finished(self) -> Bool { @follicle.feather.is_finished() }

pub fn Game.is_in_farewell(self) -> Bool { @is_finished() and @seconds_finished < farewell_seconds }

pub fn Game.has_reached_fan(self) -> Bool { @is_finished() and not @is_in_farewell() }

pub fn Game.skip_farewell(edit self) {
  if @is_in_farewell() { @seconds_finished = farewell_seconds }
}

// How many moments have grown, with the part of one that's growing, as the ring shows it.
pub fn Game.grown(self) -> F64 { F64(@at_ring().feather.rows.size) + @progress }

pub fn Game.pass_time(edit self, seconds: F64) {
  if @is_finished() {
    @seconds_finished += seconds
    if @mode == :watch and not @pause.is_on and @seconds_finished > farewell_seconds + 1.0 {
      @choose_target(Size.of(@number + 1) else panic("Nobody watches 2^56 feathers."))
    }

    return
  }

  if @pause.is_on or @rework is not none { return }
  @progress += seconds * @rate()
  while @progress >= 1.0 and @awaited_move() is none {
    @progress -= 1.0
    @step()
  }

  if @is_finished() or @awaited_move() is not none { @progress = 0.0 }
}

// There's nothing to paint on the bare quill, so it's hurried along.
fn Game.rate(self) -> F64 {
  is_bare = @follicle.feather.rows.last()?.reach == 0
  if is_bare { 36.0 } else { @pace.moments_per_second }
}

// Grows the feather by one moment.
pub fn Game.step(edit self) {
  spec rows = old @follicle.feather.rows.size
  claim @follicle.feather.rows.size
    == (if old (@is_finished() or @awaited_move() is not none or @rework is not none) {
      rows
    } else {
      rows + 1
    })

  claim @mode == old @mode

  if @is_finished() or @awaited_move() is not none or @rework is not none { return }
  @follicle.grow()
  @take_cues()
  if edit @stroke is some(held) { held.begin_moment() }
  @dab()
  if @is_finished() {
    attempt = Attempt { moves: @follicle.history, target: @number }
    @fan.add(if @mode == :watch { :bird } else { :player }, attempt)
  }
}

// The target's next move, if its moment has come.
fn Game.due_move(self) -> Move? {
  cue = try @target.script.get(@cues_done)
  if @follicle.now() == cue.moment { cue.move } else { none }
}

// The move that a guided player has to make before the feather will grow any more.
pub fn Game.awaited_move(self) -> Move? {
  if @mode == :guided { @due_move() } else { none }
}

// The bird picks up the tool for each move that's due, and either uses it or hands it over.
fn Game.take_cues(edit self) {
  claim if old @mode == :solo { identical(self, old self) }
  claim if old @mode == :guided { identical(@follicle, old @follicle) }
  claim if has_followed(old self, @follicle.feather.rows.size) { keeps_to_the_script(self) }

  while @mode != :solo and @due_move() is some(move) {
    invariant if has_followed(old self, @follicle.feather.rows.size) {
      has_followed(self, @follicle.feather.rows.size)
    }

    if move is :paint(used, _) and not @has_watcher_picked { @tool = used }
    if @mode == :guided { return }
    @make(move)
    @cues_done += 1
  }
}

fn Game.make(edit self, move: Move) {
  @follicle.make(move)
  @edition += 1
}

// ## The player's hands

// Someone who's watching takes over the feather by touching the ring or choosing a feeding.
fn Game.take_over(edit self) {
  if @mode == :watch { @mode = :solo }
}

pub fn Game.pick_up(edit self, chosen: Tool) {
  (@tool, @has_watcher_picked) = (chosen, @mode == :watch)
}

pub fn Game.feed(edit self, chosen: Feeding) {
  if @rework is not none { return @revise(:add(:feed(chosen))) }
  @take_over()
  @play(:feed(chosen))
}

pub fn Game.touch(edit self, place: Place) {
  if @rework is not none { return @revise(:add(:paint(@tool, place))) }
  @take_over()
  if @tool.shape != :brush { return @paint(place) }
  @stroke = Stroke(place)
  @pause.begin_stroke()
  @dab()
}

pub fn Game.drag(edit self, place: Place?) {
  if edit @stroke is some(held) { held.move_to(place) }
  @dab()
}

pub fn Game.lift(edit self) { @stroke = none }

pub fn Game.is_brush_held(self) -> Bool { @stroke is not none }

// A brush goes on painting for as long as it's held.
fn Game.dab(edit self) {
  place = @stroke?.place else return
  is_asked = @awaited_move() == @pulse_at(place)
  if edit @stroke is some(held) and held.take_turn(@tool, is_asked) { @paint(place) }
}

fn Game.paint(edit self, place: Place) {
  @pause.count_pulse(@tool, @follicle.now())
  @play(@pulse_at(place))
}

// The move that a touch on this place would make.
pub fn Game.pulse_at(self, place: Place) -> Move {
  if @awaited_move() is some(:paint(wanted, mark)) and wanted == @tool {
    if @tool.shape.is_all_round() or @tool.distance(mark, place) <= forgiveness {
      return :paint(@tool, mark)
    }
  }

  :paint(@tool, place)
}

// A guided player who strays is handed the right tool again.
fn Game.play(edit self, move: Move) {
  @make(move)
  if @awaited_move() == move { @cues_done += 1 }
  @take_cues()
}

// ## Reworking

// The follicle whose feather lies unrolled, and the one that the ring shows.
pub fn Game.unrolled(self) -> read Follicle {
  if @rework is some(open) { open.grown } else { @follicle }
}

pub fn Game.at_ring(self) -> read Follicle {
  if @rework is some(open) { open.ring } else { @follicle }
}

// A feather that has no target opens against the present one.
pub fn Game.open(edit self, attempt: Attempt) {
  claim @number == (attempt.target else old @number)
    and identical(@target, Target.numbered(@number))
  claim identical(@fan, old @fan)
  claim @rework is some(open) and identical(open, Rework(attempt.moves))

  @lift()
  @choose_mode(:solo)
  @choose_target(attempt.target else @number)
  @rework = Rework(attempt.moves)
}

pub fn Game.revise(edit self, request: Request) {
  if edit @rework is some(open) {
    open.apply(request)
    if request is not (:go_to(_) | :choose(_)) { @edition += 1 }
  }
}

// The reworked feather is finished as if it had just been grown, and so joins the fan.
pub fn Game.keep(edit self) {
  claim if old @rework is some(open) and open.is_changed() {
    @rework is none
      and @mode == :solo
      and @number == old @number
      and identical(@follicle, open.grown)
  } else {
    identical(self, old self)
  }

  if @rework is some(open) and open.is_changed() {
    (@follicle, @rework) = (open.grown, none)
    @edition += 1
    @fan.add(:player, Attempt { moves: @follicle.history, target: @number })
  }
}
