// The three forms in which the browser holds the player's feathers, and how each is read.
import crc
import json { Json }
import ../rules/fan { Attempt }
import ../rules/follicle { Cue }

// A feather in any of the forms. `key` says which one it is, and the oldest has the least `number`.
// Its moves may run to thousands, so they're shared between the lists that it's in.
pub data Saved { key: Text, number: Int, attempt: Frozen<Attempt> }

// All that the browser holds. A feather may be there in more than one form, and may have left the
// fan already. `gone` has the keys that the stars say have left, or is none if no star says.
pub data Stored {
  old_album: List<Saved>,
  records: List<Saved>,
  copies: List<Saved>,
  gone: List<Text>?,
}

pub fn Stored.new(
  old_album: [Saved],
  records: Map<Text, FeatherRecord>,
  stars: [StarRecord],
) -> Stored {
  claim every star in stars {
    any it in result.copies {
      it.key == star.key and it.attempt.is_starred == star.is_starred
    }
  }

  is_told = stars.any(it => it.gone is not none)
  Stored {
    old_album,
    records: records.map((key, it) => it.saved_as(key)),
    copies: stars.map(it => it.feather()),
    gone: if is_told { stars.flat_map(it => it.gone else []) } else { none },
  }
}

fn checksum(moves: List<Cue>) -> u32 { crc.crc32(0, json.encode(moves)) }

// ## A feather's own record

// Each feather is a record of its own, so that saving one never writes over another. Two tabs may
// choose the same `number`. Earlier versions saved no `target`.
pub data FeatherRecord { number: Size, moves: List<Cue>, target: Size? = none }
pub FeatherRecord is Json

// The checksum keeps apart two tabs' feathers that have the same number.
pub fn FeatherRecord.key(self) -> Text { "{@number}-{checksum(@moves)}" }

fn FeatherRecord.saved_as(self, key: Str) -> Saved {
  Saved { key, number: @number, attempt: Frozen.of(Attempt { moves: @moves, target: @target }) }
}

// ## A star's record

// This is written when a feather is starred or unstarred, and only this file looks inside it.
pub type StarRecord {
  // A copy of the feather, which outlasts a tab that makes room without having heard of the star.
  // It stays after unstarring, until the feather's turn comes to go.
  key: Text,
  number: Int,
  moves: List<Cue>,
  target: Size?,
  // The star itself.
  is_starred: Bool,
  // The keys of the other feathers that had left the fan by then, so that none comes back in place
  // of an older one that's unstarred. Earlier versions didn't save it.
  gone: List<Text>? = none,
}

pub StarRecord is Json

pub fn StarRecord.new(feather: Saved, is_starred: Bool, gone: List<Text>?) -> StarRecord {
  Attempt { moves, target, .. } = feather.attempt
  StarRecord { key: feather.key, number: feather.number, moves, target, is_starred, gone }
}

fn StarRecord.feather(self) -> Saved {
  attempt = Attempt { moves: @moves, target: @target, is_starred: @is_starred }
  Saved { key: @key, number: @number, attempt: Frozen.of(attempt) }
}

pub fn starred_keys(stars: [StarRecord]) -> List<Text> {
  stars.filter(it => it.is_starred).map(it => it.key)
}

// Where a feather's star is stored. An unstarred copy has a key of its own, so that a late removal
// of one can't take a newer star.
pub fn star_key(feather_key: Str, is_starred: Bool) -> Text {
  if is_starred { feather_key } else { "unstarred-{feather_key}" }
}

// ## The old album

// Earlier versions of the page kept all the feathers in one text, which is now only read.
pub data OldAlbum { feathers: List<List<Cue>> = [] }
pub OldAlbum is Json

// The numbers are negative, so that these come before any record. An older page may still drop the
// first feather, so a key doesn't depend on its position.
pub fn OldAlbum.saved(self) -> List<Saved> {
  List.filled_by(@feathers.size, index => {
    moves = @feathers[index]
    key = "album-{checksum(moves)}-{@feathers[..index].count(it => it == moves)}"
    Saved {
      key,
      number: index - @feathers.size,
      attempt: Frozen.of(Attempt { moves, target: none }),
    }
  })
}

// `decode_saved` makes OldAlbum a saved type, so check refuses a change that would lose old saves.
pub fn read_old_album(text: Str) -> OldAlbum? {
  json.decode_saved<OldAlbum>(text) catch _ { return salvage(text) }
}

// Reads each feather by itself, so that a damaged one doesn't cost the player the others. It's left
// out whole, since the rest of its moves would grow a feather that the player never made.
fn salvage(text: Str) -> OldAlbum? {
  options = json.Options { allow_duplicates: true, keep_deeper_raw: true }
  document = json.parse_with(text, options) catch _ { return none }
  var album = OldAlbum {}
  for entry in try document.at("feathers").as_list() {
    album.feathers.push(entry.decode<List<Cue>>() catch _ { continue })
  }

  album
}
