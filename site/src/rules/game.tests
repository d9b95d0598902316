fn play_for(edit game: Game, seconds: Int) {
  for _ in 0..seconds * 8 { game.pass_time(0.125) }
}

fn finish(edit game: Game) {
  for _ in 0..330 { game.step() }
}

test "nine moments grow in each second" {
  var game = Game()
  play_for(edit game, 2)
  expect game.grown() == 72.0 + 18.0
}

test "left alone, the game grows its target and then goes on to the next" {
  var game = Game()
  finish(edit game)
  expect game.follicle.feather == game.target.feather
  play_for(edit game, 7)
  expect game.target.name == "Cedar waxwing" and game.grown() < 10.0
}

test "a finished feather joins the fan just once" {
  var game = Game()
  finish(edit game)
  finish(edit game)
  expect game.fan.kept.size == 6
  expect follicle.replay(game.fan.kept[5].moves).feather == game.follicle.feather
}
