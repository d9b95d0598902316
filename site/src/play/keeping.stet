// The link between the game's fan and the album. Feathers come from the album as the page opens,
// each new one of the player's goes to it, and the stars are always the album's.
import ../album/album
import ../album/forms { Saved }
import ../rules/fan
import ../rules/game
import ./sitting
import ./spread

// How each of the player's feathers is saved, by its serial in the fan.
var saves = Map<Int, Saved>()

// The game begins once the saved feathers have been read, which takes a moment.
pub var has_begun = false

task begin_with_saved_feathers {
  run while not album.is_loading and not @has_begun

  for index, it in album.roster.feathers { @saves[game.serial_of_earlier(index)] = it }
  sitting.begin(album.roster.feathers.map(it => it.attempt.value))
  @has_begun = true
}

task keep_finished_feather {
  run while sitting.game.is_finished()

  if sitting.game.fan.kept.last() is some(newest) and newest.maker == :player {
    @saves[newest.serial] = album.keep(newest.attempt)
  }
}

// ## Stars

// Another tab may have stars on feathers that this one doesn't show.
pub live is_out_of_stars = album.starred.size >= fan.most_starred

// Stars that can't be read can't be counted.
pub live can_toggle_star = spread.chosen_feather is some(chosen)
  and chosen.maker == :player
  and not album.is_unavailable
  and (chosen.attempt.is_starred or not @is_out_of_stars)

pub fn toggle_star() {
  if @can_toggle_star and spread.chosen_feather is some(chosen) {
    saved = @saves.get(chosen.serial) else panic("A feather is saved as soon as it's finished.")
    album.set_star(saved, not chosen.attempt.is_starred)
  }
}

// The fan has the album's stars, whichever tab gave them. Unstarring comes first, to free a star.
task follow_stars {
  restart on album.starred

  for is_starred in [false, true] {
    for serial, saved in @saves {
      if album.starred.has(saved.key) == is_starred { sitting.set_star(serial, is_starred) }
    }
  }
}
