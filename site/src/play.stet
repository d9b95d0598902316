// The page's state, and all the ways in which a person can change it.
import ./rules/game { Game }

pub var game = Game()

pub fn pass_time(seconds: F64) { @game.pass_time(seconds) }
