// Shows that a player can make any move, and so grow any target or reworked feather. The page never
// runs this.
part of game

// From any state of the game, a solo player who makes a target's moves grows just its feather.
pub fn grow_by_hand(take game: Game, number: Size) -> Game {
  claim result.mode == :solo and identical(result.target, Target.numbered(number))
  claim result.is_finished() and identical(result.follicle.feather, result.target.feather)
  claim terminates

  wanted = Target.numbered(number)
  play_by_hand(edit game, number, wanted.script)
  proof follicle.the_same_moves_grow_the_same_rows(
    game.follicle.feather.rows, wanted.feather.rows, wanted.script,
  )
  game
}

// Likewise for the moves of a reworked feather, whatever has been done to it.
pub fn regrow_by_hand(take game: Game, open: Rework) -> Game {
  claim result.is_finished() and identical(result.follicle.feather, open.grown.feather)
  claim terminates

  moves = open.sheet.draft.cues()
  play_by_hand(edit game, game.number, moves)
  proof follicle.the_same_moves_grow_the_same_rows(
    game.follicle.feather.rows, open.grown.feather.rows, moves,
  )
  game
}

fn play_by_hand(edit game: Game, number: Size, moves: [Cue]) {
  proved require follicle.is_in_order(moves)
  claim is_copying(game, Target.numbered(number))
  claim game.is_finished() and game.follicle.history == moves

  game.lift()
  game.choose_mode(:solo)
  game.choose_target(number)
  spec wanted = game.target
  for done, cue in moves {
    invariant is_copying(game, wanted) and game.follicle.history == moves[..done]

    wait_for(edit game, cue.moment)
    make_by_hand(edit game, cue.move)

    // The move was made at its own moment.
    prove game.follicle.history == moves[..done] + [cue]
  }

  wait_for(edit game, ring.moment_count)
}

spec fn is_copying(game: Game, wanted: Target) -> Bool {
  game.mode == :solo
    and game.stroke is none
    and game.rework is none
    and identical(game.target, wanted)
}

fn wait_for(edit game: Game, moment: Int) {
  proved require is_copying(game, game.target)
    and game.follicle.feather.rows.size <= moment <= ring.moment_count
  claim is_copying(game, old game.target) and game.follicle.history == old game.follicle.history
  claim game.follicle.feather.rows.size == moment

  for now in game.follicle.feather.rows.size..moment {
    // In Solo, with no brush held, a moment passes and nothing else happens.
    invariant game.follicle.feather.rows.size == now
    invariant is_copying(game, old game.target)
      and game.follicle.history == old game.follicle.history

    game.inch()
  }
}

// Whatever the move, a solo player's hands do just the same to the follicle as a script does. The
// proofs above start a new feather, and compare only what it grows into. The first claim here
// covers the whole follicle at any point in Solo, even with a brush held or the feather finished.
fn make_by_hand(edit game: Game, move: Move) {
  proved require game.mode == :solo and game.rework is none
  claim identical(game.follicle, by_script(old game.follicle, move))
  claim if old game.stroke is none { is_copying(game, old game.target) }
  claim identical(game.follicle.feather, old game.follicle.feather)
  claim if not game.is_finished() {
    game.follicle.history
      == old game.follicle.history + [Cue { moment: game.follicle.feather.rows.size, move }]
  }

  match move {
    :feed(chosen) => game.feed(chosen)
    :paint(tool, place) => {
      game.pick_up(tool)
      game.touch(place)
      game.lift()
    }
  }
}

fn by_script(take grower: Follicle, move: Move) -> Follicle {
  grower.make(move)
  grower
}
