fn play_for(edit game: Game, seconds: Int) {
  for _ in 0..seconds * 8 { game.pass_time(0.125) }
}

fn finish(edit game: Game) {
  for _ in 0..330 { game.step() }
}

test "nine moments grow in each second" {
  var game = Game()
  play_for(edit game, 2)
  expect game.grown() == 72.0 + 18.0
}

test "left alone, the game grows its target and then goes on to the next" {
  var game = Game()
  finish(edit game)
  expect game.follicle.feather == game.target.feather
  play_for(edit game, 7)
  expect game.target.name == "Cedar waxwing" and game.grown() < 10.0
}

test "a finished feather joins the fan just once" {
  var game = Game()
  finish(edit game)
  finish(edit game)
  expect game.fan.kept.size == 6
  expect follicle.replay(game.fan.kept[5].attempt.moves).feather == game.follicle.feather
}

test "the fan starts with the newest fifteen of the player's saved feathers" {
  saved = List.filled_by(17, moment => Attempt {
    moves: [Cue { moment, move: :feed(:lean) }],
    target: Size.of(moment - 9),
  })

  kept = Game(earlier: saved).fan.kept
  expect kept.filter(it => it.maker == :player).map(it => it.attempt) == saved[2..]
  expect kept.count(it => it.maker == :bird) == 5
}

test "the fan starts with the starred feathers in their places, and the newest of the rest" {
  saved = List.filled_by(18, index => Attempt {
    moves: [],
    target: Size(index),
    is_starred: index is 0 | 2 | 17,
  })

  own = Game(earlier: saved).fan.kept[5..]
  expect own.map(it => it.attempt) == [saved[0], saved[2]] + saved[5..]
  expect own.all(it => it.attempt.target.map(index => serial_of_earlier(index)) == it.serial)
}

test "each feather in the fan remembers its target, and so do the bird's first five" {
  var game = Game()
  game.choose_target(138)
  finish(edit game)
  expect game.fan.kept.map(it => it.attempt.target else -1) == [10, 4, 2, 9, 8, 138]
}

fn holding(shape: pulse.Shape) -> Game {
  var game = Game()
  game.pick_up(Tool { shape, breadth: :small, pigment: :red })
  game
}

fn moves_made(game: Game) -> Int { game.follicle.history.count(cue => cue.moment >= 72) }

test "a touch takes the feather over from the bird, and it's then the player's" {
  var game = Game()
  game.touch(30)
  finish(edit game)
  expect game.mode == :solo and moves_made(game) == 1
  expect game.fan.kept[5].maker == :player
  play_for(edit game, 20)
  expect game.is_finished()
}

test "a brush paints at every moment and place while it's held" {
  var game = holding(:brush)
  game.touch(30)
  for place in [31, 30, 31] { game.drag(place) }
  expect moves_made(game) == 2
  game.step()
  expect moves_made(game) == 3
  game.lift()
  game.step()
  expect moves_made(game) == 3
}

test "any other tool makes one pulse, however long it's held" {
  var game = holding(:spot)
  game.touch(30)
  game.drag(31)
  game.step()
  expect moves_made(game) == 1
}

test "a solo feather waits for its first pulse" {
  var game = Game()
  game.choose_mode(:solo)
  game.feed(:feast)
  play_for(edit game, 3)
  expect game.grown() == 0.0
  game.touch(10)
  game.choose_pace(:slow)
  play_for(edit game, 3)
  expect game.grown() == 9.0
}

test "every target but the hawk starts to grow at a solo player's first touch" (number: Size) {
  var game = Game()
  game.choose_mode(:solo)
  game.choose_target(number)
  game.touch(10)
  expect game.pause.is_on == (number == Int(Bird.hawk))
}

test "a rewind takes back a mistake, and the pigment that it cost" {
  var game = holding(:bar)
  before = copy game.follicle
  game.touch(10)
  game.feed(:hungry)
  for _ in 0..20 { game.step() }
  game.rewind()
  expect game.follicle == before and game.pause.is_on
}

fn guided(number: Size) -> Game {
  var game = Game()
  game.choose_mode(:guided)
  game.choose_target(number)
  game
}

test "a guided feather waits for each move, and forgives a near miss" {
  var game = guided(0)
  play_for(edit game, 5)
  expect game.grown() == 0.0 and game.awaited_move() == some(:feed(:feast))
  game.feed(:feast)
  game.touch(3)
  play_for(edit game, 10)
  expect game.grown() == 34.0 and game.tool.shape == :eye
  expect [41, 42, 53, 54].map(place => game.awaited_move() == game.pulse_at(place))
    == [false, true, true, false]
}

test "a guided stripe takes one long press" {
  var game = guided(Int(Bird.flicker))
  for _ in 0..3 {
    game.touch(50)
    play_for(edit game, 20)
  }

  expect game.grown() == 180.0
  expect game.follicle.history == follicle.replay(game.target.script, moments: 180).history
}

test "a guided player can still make a stroke of their own, and slide it onto the mark" {
  var game = guided(Int(Bird.flicker))
  obey(edit game, 60)
  game.touch(10)
  game.drag(11)
  expect game.follicle.history.count(cue => cue.moment == 60) == 2
  game.drag(48)
  play_for(edit game, 20)
  expect game.grown() == 180.0 and game.follicle.history.count(cue => cue.moment >= 60) == 2 + 110
}

// Makes a target's moves as a solo player would, with no help from the game. After each move, they
// take two seconds to reach Pause.
fn copy_by_hand(number: Size) -> Game {
  var game = Game()
  game.choose_mode(:solo)
  game.choose_pace(:slow)
  game.choose_target(number)
  for cue in copy game.target.script {
    expect game.follicle.feather.rows.size <= cue.moment
    while game.follicle.now() != cue.moment { game.inch() }
    match cue.move {
      :feed(chosen) => game.feed(chosen)
      :paint(tool, place) => {
        game.pick_up(tool)
        game.touch(place)
        game.lift()
      }
    }

    play_for(edit game, 2)
    if not game.pause.is_on { game.toggle_pause() }
  }

  finish(edit game)
  game
}

test "an unhurried solo player can grow each of the first forty targets exactly" {
  set_time_limit(2m)
  game = copy_by_hand(each(0..40))
  expect game.follicle.feather == game.target.feather
}

test "a target that's a long way down the list can be grown by hand too" (number: Size) {
  set_time_limit(2m)
  for game in [grow_by_hand(Game(), number), copy_by_hand(number)] {
    expect game.follicle.feather == Target.numbered(number).feather
  }
}

test "a guided player who paints with the wrong tool is handed the right one" {
  var game = guided(Int(Bird.jay))
  game.pick_up(Tool { shape: :spot, breadth: :small, pigment: :red })
  game.touch(48)
  expect game.awaited_move() == game.pulse_at(48)
}

type Whim =
  | mode(Mode)
  | tool(Tool)
  | feed(Feeding)
  | touch(Place)
  | drag(Place?)
  | lift
  | rewind
  | pause
  | wait(u8)
  | inch
  | start_over
  | target(u8)

fn indulge(edit game: Game, whim: Whim) {
  match whim {
    :mode(chosen) => game.choose_mode(chosen)
    :tool(chosen) => game.pick_up(chosen)
    :feed(chosen) => game.feed(chosen)
    :touch(place) => game.touch(place)
    :drag(place) => game.drag(place)
    :lift => game.lift()
    :rewind => game.rewind()
    :pause => game.toggle_pause()
    :wait(tenths) => game.pass_time(F64(tenths) / 10.0)
    :inch => game.inch()
    :start_over => game.start_over()
    :target(number) => game.choose_target(number)
  }
}

test "whatever a player does, the feather is just what its recorded moves grow" (
  whims: List<Whim>,
) {
  set_time_limit(5m)
  var game = Game()
  for whim in whims { indulge(edit game, whim) }
  grown = game.follicle.feather
  expect follicle.replay(game.follicle.history, moments: grown.rows.size).feather == grown
}

test "whatever came before, the bird that's left to itself grows just its target" (
  whims: List<Whim>,
) {
  set_time_limit(5m)
  var game = Game()
  for whim in whims { indulge(edit game, whim) }
  game.choose_mode(:watch)
  game.rewind()
  finish(edit game)
  expect game.follicle.feather == game.target.feather
}

test "a brush that's still held when the bird takes over paints no more" {
  var game = Game()
  game.choose_target(Int(Bird.flicker))
  game.pick_up(Tool { shape: :brush, breadth: :small, pigment: :red })
  game.touch(30)
  game.choose_mode(:watch)
  finish(edit game)
  expect game.follicle.history == game.target.script
}

// Does as the guide asks, for so many moments.
fn obey(edit game: Game, moments: Int) {
  for _ in 0..moments {
    while game.awaited_move() is some(move) {
      match move {
        :feed(chosen) => game.feed(chosen)
        :paint(_, place) => game.touch(place)
      }

      game.lift()
    }

    game.step()
  }
}

test "a guided player who does as they're asked grows any target, even after a rewind" (
  number: Size,
  rewound_at: Tick,
) {
  set_time_limit(5m)
  var game = guided(number)
  obey(edit game, rewound_at)
  game.rewind()
  obey(edit game, 330)
  expect game.follicle.feather == game.target.feather
}

// How far a hand strays from the guide's mark, which is drawn several places wide.
type Tremor = Int where -5 <= it <= 5

// The guide never says to let go, so this hand stays down until it's asked for something else.
test "a guided player makes just the target's moves, however their hand lingers and shakes" (
  bird: Bird,
  tremors: List<Tremor>,
) {
  set_time_limit(5m)
  var game = guided(Int(bird)), mark = 0, shakes = 0
  while not game.is_finished() {
    asked = game.awaited_move()
    if asked is some(:paint(_, place)) { mark = place }
    tremor = if tremors.is_empty() { 0 } else { tremors[shakes % tremors.size] }
    hand = (mark + tremor).floor_mod(ring.place_count)
    shakes += 1
    if asked is not none { game.lift() }
    match asked {
      some(:feed(chosen)) => game.feed(chosen)
      some(:paint(_, _)) => game.touch(hand)
      none => {
        game.drag(hand)
        game.step()
      }
    }
  }

  expect game.follicle.history.size == game.target.script.size
  expect game.follicle.feather == game.target.feather
}

test "the hawk's two opening pulses can be painted a second apart" {
  var game = Game()
  game.choose_mode(:solo)
  game.choose_target(Int(Bird.hawk))
  game.choose_pace(:slow)
  for cue in game.target.script[..2].list() {
    :paint(tool, place) = cue.move else panic("The hawk begins with a wash and a bar.")
    game.pick_up(tool)
    game.touch(place)
    play_for(edit game, 1)
  }

  expect game.follicle.history.map(cue => cue.moment) == [0, 0] and game.grown() == 3.0
}

type Opening = wash | brush(Place) | drag(Place?) | lift | feed | pause | start_over | rewind

// A stroke that's held through a fresh start counts once it paints the new feather.
test "a solo ring starts by itself just once, when it has had its touches or strokes" (
  is_hawk: Bool,
  openings: List<Opening>,
) {
  set_time_limit(5m)
  var game = Game()
  game.choose_mode(:solo)
  game.choose_target(Int(if is_hawk { Bird.hawk } else { Bird.peacock }))
  var pulses = 0, is_stroke_counted = false, has_started = false, is_paused = true
  for opening in openings {
    moves = game.follicle.history.size
    match opening {
      :wash => {
        game.pick_up(Tool { ..game.tool, shape: :wash })
        game.touch(0)
        pulses += 1
      }
      :brush(place) => {
        game.pick_up(Tool { ..game.tool, shape: :brush })
        game.touch(place)
        (pulses, is_stroke_counted) = (pulses + 1, true)
      }
      :drag(place) => {
        game.drag(place)
        if game.follicle.history.size > moves and not is_stroke_counted {
          (pulses, is_stroke_counted) = (pulses + 1, true)
        }
      }
      :lift => game.lift()
      :feed => game.feed(:lean)
      :pause => {
        game.toggle_pause()
        (has_started, is_paused) = (true, not is_paused)
      }
      :start_over | :rewind => {
        if opening is :rewind { game.rewind() } else { game.start_over() }
        (pulses, is_stroke_counted, has_started, is_paused) = (0, false, false, true)
      }
    }

    if not has_started and pulses >= (if is_hawk { 2 } else { 1 }) {
      (has_started, is_paused) = (true, false)
    }

    expect game.pause.is_on == is_paused
  }
}

test "a pigment that's picked at the last moment leaves the feather to the bird" {
  var game = Game()
  for _ in 72..329 { game.inch() }
  game.pick_up(Tool { ..game.tool, pigment: :red })
  game.inch()
  expect game.mode == :watch and game.fan.kept.map(it => it.maker) == List.filled(6, Maker.bird)
}

test "short of a touch or a feeding, nothing that a watcher does changes the bird's feather" (
  whims: List<Whim>,
) {
  set_time_limit(5m)
  var game = Game()
  for whim in whims {
    if whim is not (:touch(_) | :feed(_) | :mode(_)) { indulge(edit game, whim) }
  }

  finish(edit game)
  expect game.mode == :watch and game.follicle.history == game.target.script
  expect game.follicle.feather == game.target.feather
  expect game.fan.kept.all(it => it.maker == :bird)
}

// `unpicked` is the same sitting without the watcher's picks, so its tool is the bird's.
test "in Watch, the tool is the latest pick since the feather began, or else the bird's" (
  whims: List<Whim>,
) {
  set_time_limit(5m)
  var game = Game(), unpicked = Game(), picked: Tool? = none
  for whim in whims {
    (mode, number) = (game.mode, game.number)
    indulge(edit game, whim)
    if whim is :tool(chosen) and mode == :watch {
      picked = chosen
    } else {
      indulge(edit unpicked, whim)
    }

    if whim is :start_over | :target(_) or game.number != number or game.mode != mode {
      picked = none
    }

    if game.mode == :watch { expect game.tool == (picked else unpicked.tool) }
  }
}

test "a pick outlasts a rewind to the very start, but not Start over or another mode" {
  var game = holding(:spot)
  for _ in 0..4 { game.rewind() }
  expect game.grown() == 0.0 and game.tool == Tool { shape: :spot, breadth: :small, pigment: :red }
  for whim in each([Whim.start_over, :inch], [Whim.mode(:solo), :mode(:watch)]) {
    indulge(edit game, whim)
  }

  expect game.tool == Tool { shape: :wash, breadth: :small, pigment: :green }
}

test "a pick in Watch doesn't stop the guide from handing over its tools" {
  var game = holding(:spot)
  game.choose_mode(:guided)
  obey(edit game, 330)
  expect game.follicle.history == game.target.script
}

test "a feather that's been taken over stays the player's after a rewind past that move" {
  var game = Game()
  indulge(edit game, each(Whim.touch(30), Whim.feed(:lean)))
  game.rewind()
  finish(edit game)
  expect game.mode == :solo and moves_made(game) == 0 and game.fan.kept[5].maker == :player
}

// ## Reworking

fn reworking_the_jay() -> Game {
  var game = Game()
  game.open(game.fan.kept[2].attempt)
  game
}

test "opening a feather goes Solo with its target, or with the present one if it has none" {
  var game = guided(Int(Bird.waxwing))
  obey(edit game, 60)
  (target, name) = each((some(Size(138)), "Green scalloped trogon"), (none, "Cedar waxwing"))
  game.open(Attempt { moves: Bird.hawk.script(), target })
  expect game.mode == :solo and game.target.name == name and game.fan.kept.size == 5
  expect game.unrolled().feather == Target.numbered(Int(Bird.hawk)).feather
}

test "during a rework nothing grows or rewinds, and a held brush adds just one dab" {
  var game = holding(:brush)
  game.touch(20)
  game.open(game.fan.kept[2].attempt)
  game.revise(:go_to(40))
  game.touch(30)
  before = copy game.rework
  for whim in [Whim.drag(31), :pause, :wait(200), :inch, :rewind, :mode(:solo), :pause, :wait(9)] {
    indulge(edit game, whim)
  }

  expect game.rework == before and game.unrolled().history.size == 14 and game.at_ring().now() == 40
}

test "Keep adds one feather of the player's, and only after a change" {
  var game = reworking_the_jay()
  before = copy game.fan.kept
  game.keep()
  expect game.rework is not none and game.fan.kept == before
  game.feed(:lean)
  for _ in 0..2 { game.keep() }
  expect game.rework is none and game.is_in_farewell()
  expect game.fan.kept[..5] == before and game.fan.kept[5..].map(it => it.maker) == [Maker.player]
  expect game.fan.kept[5].attempt == Attempt { moves: game.follicle.history, target: 2 }
  expect game.follicle.history.size == 14
}

test "Start over, or another target or mode, drops the changes" {
  var game = reworking_the_jay()
  game.feed(:lean)
  indulge(edit game, each(Whim.start_over, Whim.target(3), Whim.mode(:guided), Whim.mode(:watch)))
  game.keep()
  expect game.rework is none and game.fan.kept.size == 5 and game.follicle.feeding == :fed
}

test "a star leaves an open rework alone, and isn't handed on to the feather that's kept" {
  var game = Game(earlier: [Attempt { moves: Bird.jay.script(), target: 2, is_starred: true }])
  game.open(game.fan.kept[5].attempt)
  game.feed(:lean)
  before = copy game
  game.set_star(5, false)
  expect not game.fan.kept[5].attempt.is_starred
  game.set_star(5, true)
  expect game == before
  game.keep()
  expect game.fan.kept[5..].map(it => it.attempt.is_starred) == [true, false]
}

type Revision = request(Request) | whim(Whim) | open(u8)

test "whatever is done to a feather, Keep gives what its moves grow by hand" (
  revisions: List<Revision>,
) {
  set_time_limit(5m)
  var game = reworking_the_jay()
  before = copy game.fan
  for revision in revisions {
    match revision {
      :request(request) => game.revise(request)
      :whim(whim) => indulge(edit game, whim)
      :open(index) => game.open(game.fan.kept[index % 5].attempt)
    }

    if game.rework is none { game.open(game.fan.kept[0].attempt) }
  }

  game.feed(:hungry)
  expect game.fan == before and game.target == Target.numbered(game.number)
  by_hand = regrow_by_hand(game, game.rework else panic("A feather is open."))
  game.keep()
  expect game.follicle.feather == by_hand.follicle.feather and game.fan == by_hand.fan
}
