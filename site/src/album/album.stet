// Keeps the player's finished feathers and their stars in the browser. forms.stet says how they're
// stored, staying.stet which ones stay, and failures.stet what happens when the browser refuses.
import storage
import ../rules/fan { Attempt }
import ./forms { FeatherRecord, OldAlbum, Saved, StarRecord, Stored, star_key }
import ./staying { Roster }

part failures

live records = storage.records<FeatherRecord>("feathers", shows_notice: false)
live stars = storage.records<StarRecord>("stars", shows_notice: false)
live old_album = storage.slot("feathers", OldAlbum {}, from_text: forms.read_old_album)

// Their keys are slow to work out, so that isn't done again for each change to a record.
live old_feathers = @old_album.value.saved()

pub live roster = Roster(Stored(@old_feathers, @records.all, @stars.all.values()))

// The keys of the starred feathers, including any that another tab has starred.
pub live starred = forms.starred_keys(@stars.all.values())

pub fn keep(attempt: Attempt) -> Saved {
  record = FeatherRecord { number: next_number(), moves: attempt.moves, target: attempt.target }
  key = record.key()
  departure = @roster.before_new_feather(@can_count_feathers)
  for it in departure.gone { @records.remove(it) }
  @records.set(key, record)
  remove_copies(departure.leaving, waits_for_records: true)
  follow_save()
  Saved { key, number: record.number, attempt: Frozen.of(attempt) }
}

pub fn set_star(feather: Saved, is_starred: Bool) {
  departure = @roster.before_star()
  remove_copies(departure.leaving, waits_for_records: false)
  @stars.remove(star_key(feather.key, not is_starred))
  @stars.set(star_key(feather.key, is_starred), StarRecord(feather, is_starred, departure.gone))
  follow_save()
}

// A copy mustn't go for a change that's never saved. A new star is stored together with the
// removal, all or none, but a new feather is stored apart from it, and has to be waited for.
action remove_copies(keys: List<Text>, waits_for_records: Bool) {
  overlap if running

  if waits_for_records { await until @records.is_saved }
  for key in keys { @stars.remove(star_key(key, false)) }
}
