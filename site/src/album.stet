// Keeps the player's finished feathers in the browser, each as its moves and its target, and
// their stars.
import crc
import json { Json }
import storage
import ./rules/fan { Attempt }
import ./rules/follicle { Cue }

// Each feather is a record of its own, so that saving one never writes over another. `number` puts
// them in order, though two tabs may choose the same. Earlier versions saved no `target`.
data Entry { number: Size, moves: List<Cue>, target: Size? = none }
Entry is Json

live entries = storage.records<Entry>("feathers", shows_notice: false)

// Which saved feather this is, and how old. Those of the old album have negative numbers.
pub data Card { key: Text, number: Int }

pub data Saved { card: Card, attempt: Attempt }

pub live is_loading = (@entries.is_loading and not @entries.is_unavailable)
  or (@stars.is_loading and not @stars.is_unavailable)

// Whether the browser refused the latest read, so that there may be more feathers and stars.
pub live is_unavailable = @entries.is_unavailable or @stars.is_unavailable

// This is false during each new try, so that every failure turns it true afresh.
pub live has_failed = (@entries.has_failed or @stars.has_failed) and not retry_failed_saves.running

pub live feathers = oldest_first(@old_feathers, @entries.all, @stars.all.values())

fn oldest_first(oldest: [Saved], later: Map<Text, Entry>, marked: [Star]) -> List<Saved> {
  // A starred feather is found, whatever has become of its own record.
  claim every star in marked {
    not star.is_starred or (any it in result { it.card.key == star.key and it.attempt.is_starred })
  }

  gone = marked.flat_map(it => it.gone else [])
  var found = Map<Text, Saved>()
  for key, it in later {
    if gone.has(key) { continue }
    attempt = Attempt { moves: it.moves, target: it.target }
    found[key] = Saved { card: Card { key, number: it.number }, attempt }
  }

  // If two tabs disagree, the star wins.
  for done, star in marked {
    invariant every it in marked[..done] { holds_star(found, it) }

    if star.is_starred or found.get(star.key)?.attempt.is_starred != true {
      found[star.key] = star.saved()
    }
  }

  // Nothing is ever removed from the old album. Unless a star says which of its feathers have gone,
  // they just fill the room that's left.
  is_told = marked.any(it => it.gone is not none)
  for it in reverse oldest {
    invariant every star in marked { holds_star(found, star) }

    has_gone = if is_told { gone.has(it.card.key) } else { found.size >= fan.most_of_each }
    if not has_gone and not found.has(it.card.key) { found[it.card.key] = it }
  }

  found.values().sorted_by(it => (it.card.number, it.card.key[..]))
}

spec fn holds_star(found: Map<Text, Saved>, star: Star) -> Bool {
  not star.is_starred
    or (found.get(star.key) is some(it) and it.card.key == star.key and it.attempt.is_starred)
}

pub fn keep(attempt: Attempt) -> Card {
  before = @feathers

  // Only the clock can put this after feathers that can't be read. Their numbers have risen by one
  // for each feather, or jumped to the time as this one does.
  unseen = if @is_unavailable { Clock.now().ms() } else { 0 }
  latest = Size.of(max(before.last()?.card.number else 0, unseen)) else 0
  entry = Entry {
    number: Size.of(latest + 1) else latest,
    moves: attempt.moves,
    target: attempt.target,
  }

  // Without the stars, records that have already gone would be counted. A later visit makes room.
  may_overcount = @stars.is_unavailable and not @entries.is_unavailable
  leaving: List<Saved> = if may_overcount { [] } else { crowded_out(before) }
  for key in keys_gone_with(leaving) { @entries.remove(key) }
  @entries.set(entry.key(), entry)
  remove_copies_once_saved(leaving)
  retry_failed_saves()
  Card { key: entry.key(), number: entry.number }
}

// Stars are stored apart from feathers, so a copy could otherwise go for one that's never saved.
action remove_copies_once_saved(leaving: List<Saved>) {
  overlap if running

  await until @entries.is_saved
  remove_copies(leaving)
}

// The keys in the records and the old album whose feathers are leaving, or have already gone.
fn keys_gone_with(leaving: [Saved]) -> List<Text> {
  staying = @feathers.map(it => it.card.key).filter(key => leaving.all(it => it.card.key != key))
  (@entries.all.keys() + @old_feathers.map(it => it.card.key)).filter(key => not staying.has(key))
}

// Records try again only at their own next change, which may be to remove one that isn't there.
action retry_failed_saves() {
  restart if running

  if @entries.has_failed { @entries.remove("nothing") }
  if @stars.has_failed { @stars.remove("nothing") }

  // Records don't say when a try has ended, but Storage answers its calls in order.
  await next_draw()
  _ = await Storage.get_file("nothing")
}

// The checksum keeps apart two tabs' feathers that have the same number.
fn Entry.key(self) -> Text { "{@number}-{checksum(@moves)}" }

fn checksum(moves: List<Cue>) -> u32 { crc.crc32(0, json.encode(moves)) }

// The feathers that have to go, to make room for one more.
fn crowded_out(held: [Saved]) -> List<Saved> {
  claim result.size == min(max(held.size - 14, 0), held.count(it => not it.attempt.is_starred))
  claim every saved: Saved {
    result.count(it => it == saved) <= held.count(it => it == saved)
  }

  claim every gone in result { not gone.attempt.is_starred }
  claim every gone in result {
    every other in held {
      result.has(other) or other.attempt.is_starred or other.card.number >= gone.card.number
    }
  }

  var oldest = held.filter(it => not it.attempt.is_starred).sorted_by(it => it.card.number)
  oldest.truncate(max(held.size + 1 - fan.most_of_each, 0))
  oldest
}

// The feathers that a new visit would leave out of the fan, to make room for the newest. There are
// some if a tab couldn't read the saves when it kept one, or has starred one that another dropped.
fn left_out(held: [Saved]) -> List<Saved> {
  claim every gone in result { not gone.attempt.is_starred }
  claim if held.count(it => it.attempt.is_starred) <= 14 {
    held.size - result.size == min(held.size, 15)
  }

  crowded_out(held[..max(held.size - 1, 0)])
}

// ## Stars

// A star is saved with a copy of its feather, which outlasts a tab that makes room without having
// heard of the star. The copy stays once it's unstarred, until the feather's turn comes to go.
// `gone` has the keys of the stored feathers that had left the fan by then, so that none comes back
// in place of an older one that's unstarred. Earlier versions didn't save it.
data Star {
  key: Text,
  number: Int,
  moves: List<Cue>,
  target: Size?,
  is_starred: Bool,
  gone: List<Text>? = none,
}

Star is Json

live stars = storage.records<Star>("stars", shows_notice: false)

// The keys of the starred feathers, including any that another tab has starred.
pub live starred: List<Text> = @stars.all.values().filter(it => it.is_starred).map(it => it.key)

pub fn set_star(card: Card, attempt: Attempt) {
  Attempt { moves, target, is_starred } = attempt
  leaving = left_out(@feathers)
  gone = keys_gone_with(leaving)
  star = Star { key: card.key, number: card.number, moves, target, is_starred, gone }
  remove_copies(leaving)
  @stars.remove(star_key(card, not is_starred))
  @stars.set(star_key(card, is_starred), star)
  retry_failed_saves()
}

fn remove_copies(leaving: [Saved]) {
  for it in leaving { @stars.remove(star_key(it.card, false)) }
}

// An unstarred copy has a key of its own, so that a late removal of one can't take a newer star.
fn star_key(card: Card, is_starred: Bool) -> Text {
  if is_starred { card.key } else { "unstarred-{card.key}" }
}

fn Star.saved(self) -> Saved {
  Saved {
    card: Card { key: @key, number: @number },
    attempt: Attempt { moves: @moves, target: @target, is_starred: @is_starred },
  }
}

// ## Older saves

// Earlier versions of the page kept all the feathers in one text, which is now only read.
data Album { feathers: List<List<Cue>> = [] }
Album is Json

live old_album = storage.slot("feathers", Album {}, from_text: read_album)

live old_feathers = @old_album.value.saved()

// An older page may still drop the album's first feather, so a key doesn't depend on its position.
fn Album.saved(self) -> List<Saved> {
  List.filled_by(@feathers.size, index => {
    moves = @feathers[index]
    key = "album-{checksum(moves)}-{@feathers[..index].count(it => it == moves)}"
    Saved {
      card: Card { key, number: index - @feathers.size },
      attempt: Attempt { moves, target: none },
    }
  })
}

// `decode_saved` makes Album a saved type, so check refuses a change that would lose old saves.
fn read_album(text: Str) -> Album? {
  json.decode_saved<Album>(text) catch _ { return salvage(text) }
}

// Reads each feather by itself, so that a damaged one doesn't cost the player the others. It's left
// out whole, since the rest of its moves would grow a feather that the player never made.
fn salvage(text: Str) -> Album? {
  options = json.Options { allow_duplicates: true, keep_deeper_raw: true }
  document = json.parse_with(text, options) catch _ { return none }
  var album = Album {}
  for entry in try document.at("feathers").as_list() {
    album.feathers.push(entry.decode<List<Cue>>() catch _ { continue })
  }

  album
}
