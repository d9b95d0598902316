import ../rules/mode { Mode }

test "the narration warns of hunger, and then of the shortage that it leaves" {
  var game = Game()
  game.feed(:hungry)
  for _ in 0..30 { game.step() }
  expect of(game) == "Hunger is marking every barb on the ring."
  game.feed(:feast)
  expect of(game) == "Pigment is running low, so the colors are paler."
  for _ in 0..60 { game.step() }
  expect of(game) == game.target.note
}

fn finished_in(mode: Mode) -> Game {
  var game = Game()
  game.choose_mode(mode)
  while not game.is_finished() {
    match game.awaited_move() {
      some(:feed(chosen)) => game.feed(chosen)
      some(:paint(_, place)) => game.touch(place)
      none => game.step()
    }
  }

  game
}

type Tenths = Int where 0 <= it <= 60
type Afterward = wait(Tenths) | pause | take_over | try_again

// The picture shows a feather on its way for just as long as the game is in its farewell.
test "the narration has a finished feather where the picture does, in any mode" (
  mode: Mode,
  steps: List<Afterward>,
) {
  set_time_limit(2m)
  var game = finished_in(mode)
  for step in steps {
    match step {
      :wait(tenths) => game.pass_time(F64(tenths) / 10.0)
      :pause => game.toggle_pause()
      :take_over => game.touch(0)
      :try_again => game.start_over()
    }

    (line, is_on_its_way) = (of(game), game.is_in_farewell())
    expect line.contains("tube") == is_on_its_way
    expect line.contains("joined the fan") == (game.is_finished() and not is_on_its_way)
  }
}
