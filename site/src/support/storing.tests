// Helpers that put saves in the browser, and read back what the page has saved. They spell out the
// stored forms for themselves, so that a change to one fails a test. A feather is given as the JSON
// of its moves.
import crc
import json
import test_tabs { BrowserTab, open_blank_tab }
import ../album/forms
import ../rules/birds { Bird }
import ../rules/script
import ./playing { open_quietly }

pub const save_failed = "Your changes couldn't be saved on this device."

// It's a damaged feather if there's no such moment.
pub fn hungry_at(moment: Int) -> Text { `[{"moment":` + "{moment}" + `,"move":{"feed":"hungry"}}]` }

// Grows all but the last moment of the feather that `hungry_at` describes. That needs no GPU.
pub fn nearly_finish(tab: BrowserTab, moment: Int) {
  tab.click("Solo")
  tab.click("Start over")
  for now in 0..329 {
    if now == moment { tab.click("Hungry") }
    tab.press(".")
  }
}

pub fn finish_hungry_at(tab: BrowserTab, moment: Int) {
  nearly_finish(tab, moment)
  tab.click("One moment")
}

// ## The old album

pub fn album_of(feathers: [Text]) -> Text { `{"feathers":[` + feathers.join(",") + "]}" }

pub fn store_album(tab: BrowserTab, feathers: [Text]) {
  tab.store(:local, "feathers", album_of(feathers))
}

// A page with no GPU, whose old album is this text.
pub fn open_with_album(text: Str) -> BrowserTab {
  tab = open_blank_tab()
  tab.store(:local, "feathers", text)
  tab.visit("/")
  tab
}

// ## Records

pub fn record_of(number: Int, moves: Str, target: Int?) -> Text {
  ending: Text = if target is some(it) { `,"target":` + "{it}" } else { "" }
  `{"number":` + "{number}" + `,"moves":` + moves + ending + "}"
}

fn file_for(number: Int, moves: Str) -> Text { "feathers/{number}-{crc.crc32(0, moves)}" }

pub fn store_record(tab: BrowserTab, number: Int, moves: Str, target: Int = 0) {
  tab.store_file(file_for(number, moves), record_of(number, moves, target).bytes)
}

// Records can't be listed, so this looks for each of the candidates under the first few numbers.
// Each that's found has to be for this target.
pub fn records_in(tab: BrowserTab, candidates: [Text], target: Int = 0) -> List<Text> {
  var found = List<Text>()
  for number in 0..=20 {
    for moves in candidates {
      file = tab.stored_file(file_for(number, moves)) else continue
      expect file.text() == record_of(number, moves, target)
      found.push(moves)
    }
  }

  found
}

// The feathers that the browser holds, from the oldest to the newest.
pub fn saved_in(tab: BrowserTab) -> List<Text> {
  album = forms.read_old_album(tab.stored(:local, "feathers") else "") else forms.OldAlbum {}
  candidates = [50, 60, 70, 80].map(hungry_at) + [json.encode(Bird.peacock.script())]
  album.feathers.map(moves => json.encode(moves)) + records_in(tab, candidates)
}

// ## A full fan

// The ways in which feathers have been saved, from the earliest.
pub type Form = album | untargeted | targeted

// The player's nth feather has one move, at moment n. If it has a target, it's an invented one. A
// record's key is its number and "-0", since the page mustn't count on a key's checksum.
pub fn open_with_fifteen(form: Form) -> BrowserTab {
  tab = open_quietly()
  all = List.filled_by(15, moment => json.encode([script.feed(moment, :lean)]))
  if form == :album {
    store_album(tab, all)
  } else {
    for number, moves in all {
      target: Int? = if form == :targeted { 20 + number } else { none }
      tab.store_file("feathers/{number}-0", record_of(number, moves, target).bytes)
    }
  }

  tab.reload()
  tab
}
