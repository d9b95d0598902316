test "the narration warns of hunger, and then of the shortage that it leaves" {
  var game = Game()
  game.feed(:hungry)
  for _ in 0..30 { game.step() }
  expect of(game) == "Hunger is marking every barb on the ring."
  game.feed(:feast)
  expect of(game) == "Pigment is running low, so the colors are paler."
  for _ in 0..60 { game.step() }
  expect of(game) == game.target.note
}
