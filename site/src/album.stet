// Keeps the player's finished feathers in the browser, each as its moves and its target.
import crc
import json { Json }
import storage
import ./rules/fan { Attempt }
import ./rules/follicle { Cue }

// Each feather is a record of its own, so that saving one never writes over another. `number` puts
// them in order, though two tabs may choose the same. Earlier versions saved no `target`.
data Entry { number: Size, moves: List<Cue>, target: Size? = none }
Entry is Json

live entries = storage.records<Entry>("feathers")

pub live is_loading = @entries.is_loading and not @entries.is_unavailable

pub live feathers = oldest_first(@old_album.value, @entries.all.values())

fn oldest_first(album: Album, later: [Entry]) -> List<Attempt> {
  album.feathers.map(moves => Attempt { moves, target: none })
    + later.sorted_by(it => it.number).map(it => Attempt { moves: it.moves, target: it.target })
}

pub fn keep(attempt: Attempt) {
  cards = @entries.all.map((key, it) => Card { key, number: it.number })
  latest = cards.map(it => it.number).max() else 0
  entry = Entry {
    number: Size.of(latest + 1) else latest,
    moves: attempt.moves,
    target: attempt.target,
  }

  for card in crowded_out(cards) { @entries.remove(card.key) }
  @entries.set(entry.key(), entry)
}

// The checksum keeps apart two tabs' feathers that have the same number.
fn Entry.key(self) -> Text { "{@number}-{crc.crc32(0, json.encode(@moves))}" }

// An entry without its moves.
data Card { key: Text, number: Size }

// The entries that have to go, to make room for one more.
fn crowded_out(cards: [Card]) -> List<Card> {
  claim result.size == max(cards.size - 14, 0)
  claim every card: Card {
    result.count(it => it == card) <= cards.count(it => it == card)
  }

  claim every gone in result {
    every other in cards { result.has(other) or other.number >= gone.number }
  }

  var oldest = cards.sorted_by(it => it.number)
  oldest.truncate(max(cards.size + 1 - fan.most_of_each, 0))
  oldest
}

// ## Older saves

// Earlier versions of the page kept all the feathers in one text, which is now only read.
data Album { feathers: List<List<Cue>> = [] }
Album is Json

live old_album = storage.slot("feathers", Album {}, from_text: read_album)

// `decode_saved` makes Album a saved type, so check refuses a change that would lose old saves.
fn read_album(text: Str) -> Album? {
  json.decode_saved<Album>(text) catch _ { return salvage(text) }
}

// Reads each feather by itself, so that a damaged one doesn't cost the player the others. It's left
// out whole, since the rest of its moves would grow a feather that the player never made.
fn salvage(text: Str) -> Album? {
  options = json.Options { allow_duplicates: true, keep_deeper_raw: true }
  document = json.parse_with(text, options) catch _ { return none }
  var album = Album {}
  for entry in try document.at("feathers").as_list() {
    album.feathers.push(entry.decode<List<Cue>>() catch _ { continue })
  }

  album
}
