// Shows that the bird grows just its target. The page never runs this.
part of game

// In Watch, the moves so far are just the target's, up to and including the present moment's.
spec fn keeps_to_the_script(game: Game) -> Bool {
  game.mode != :watch or has_followed(game, game.follicle.feather.rows.size + 1)
}

// The moves so far are how the target's begin, and none from before this moment is missing.
spec fn has_followed(game: Game, moment: Int) -> Bool {
  (script, done) = (game.target.script, game.cues_done)
  done <= script.size
    and game.follicle.history == script[..done]
    and (done == script.size or script[done].moment >= moment)
}

pub proof fn the_bird_grows_its_target(game: Game) {
  require keeps_to_the_script(game) and game.mode == :watch and game.is_finished()
  claim identical(game.follicle.feather, game.target.feather)

  prove game.follicle.history == game.target.script

  follicle.the_same_moves_grow_the_same_rows(
    game.follicle.feather.rows, game.target.feather.rows, game.target.script,
  )
}

// A rewind finds its place in the script by counting the earlier moves.
proof fn earlier_moves_come_first(script: [Cue], done: Int, moment: Int) {
  spec earlier = script.count(cue => cue.moment < moment)

  require follicle.is_in_order(script) and 0 <= done <= script.size

  claim every index in 0..script.size { (script[index].moment < moment) == (index < earlier) }
  claim follicle.made_before(script[..done], moment) == script[..min(done, earlier)]

  last = script.size - 1
  if last >= 0 {
    earlier_moves_come_first(script[..last], min(done, last), moment)
  }
}
