// Keeps the player's finished feathers in the browser, each as the moves that grew it.
import json { Json }
import storage
import ./rules/fan
import ./rules/follicle { Cue }

data Album { feathers: List<List<Cue>> = [] }
Album is Json

live saved = storage.slot("feathers", Album {}, from_text: read_album)

pub live feathers = @saved.value.feathers

pub fn keep(moves: List<Cue>) { @saved.change(it => it.add(moves)) }

fn Album.add(edit self, moves: List<Cue>) {
  spec all = old @feathers + [moves]
  claim @feathers == all[max(all.size - 15, 0)..]

  @feathers.push(moves)
  @feathers.remove_range(0, max(@feathers.size - fan.most_of_each, 0))
}

// `decode_saved` makes Album a saved type, so check refuses a change that would lose old saves.
fn read_album(text: Str) -> Album? {
  json.decode_saved<Album>(text) catch _ { return salvage(text) }
}

// Reads each feather by itself, so that a damaged one doesn't cost the player the others. It's left
// out whole, since the rest of its moves would grow a feather that the player never made.
fn salvage(text: Str) -> Album? {
  options = json.Options { allow_duplicates: true, keep_deeper_raw: true }
  document = json.parse_with(text, options) catch _ { return none }
  var album = Album {}
  for entry in try document.at("feathers").as_list() {
    album.feathers.push(entry.decode<List<Cue>>() catch _ { continue })
  }

  album
}
