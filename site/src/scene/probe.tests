import shading { vec2 }
import ../rules/feeding { Feeding }
import ../rules/pulse { Pigment }
import ../rules/script

const broad = follicle.replay([script.feed(0, :feast)]).feather

fn trace_at(game: Game, board: Layout, time: F32, point: Vec2) -> Trace? {
  trace_back(game, try pick_at(game, board, time, point))
}

test "pointing at where a speck is drawn finds that speck" (origin: Origin) {
  held = Subject.target.pose_in(Layout(vec2(1440, 800)), 12.5)
  speck = origin.speck()
  if broad.at(speck) is not none {
    expect speck_under(broad, held, held.on_speck(speck)) == speck
  }
}

test "a trace shows the ring making the very tissue that was pointed at" {
  (game, board) = (Game(), Layout(vec2(1440, 800)))
  found = trace_at(game, board, 0, vec2(1375, 228)) else panic("That's on the target's eye.")
  origin = found.speck.origin()
  forming = found.past.forming_row() else panic("The ring was still growing then.")
  expect found.past.now() == origin.moment
  expect forming.cells[origin.place]?.pigment == Pigment.blue
  expect forming.cells[origin.place] == game.target.feather.at(found.speck)
}

test "a trace of any speck shows the ring making that speck's whole row" (
  number: u8,
  origin: Origin,
) {
  set_time_limit(2m)
  var game = Game()
  game.choose_target(number)
  for _ in 0..=origin.moment { game.step() }
  (board, speck) = (Layout(vec2(1440, 800)), origin.speck())
  if game.target.feather.at(speck) is none { return }
  for subject in Subject.all {
    found = trace_at(game, board, 0, subject.pose_in(board, 0).on_speck(speck))
    expect found?.subject == subject and found?.speck == speck
    expect found?.past.forming_row() == game.target.feather.rows[origin.moment]
  }
}

test "there's nothing to trace on the paper, or where the feather has yet to grow" {
  expect trace_at(Game(), Layout(vec2(1440, 800)), 0, each(vec2(1210, 228), vec2(1075, 400)))
    is none
}

test "whatever was fed, the keys always find a speck on a feather that has begun" (
  feeding: Feeding,
  origin: Origin,
) {
  var game = Game()
  game.choose_mode(:solo)
  game.feed(feeding)
  game.step()
  for subject in Subject.all { expect pick_near(game, subject, origin) is not none }
}
