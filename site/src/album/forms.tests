import ../rules/birds { Bird }
import ../rules/script
import ../support/storing { album_of, hungry_at, record_of }

test "moves are spelled as they always have been" {
  wash = `{"paint":[{"shape":"wash","breadth":"small","pigment":"black","is_mirrored":true},49]}`
  text = `[{"moment":0,"move":` + wash + `},{"moment":60,"move":{"feed":"hungry"}}]`
  moves: List<Cue> = [script.paint(0, :small, :black, :wash, out: 1), script.feed(60, :hungry)]
  expect json.encode(moves) == text
    and read_old_album(album_of([text])) == OldAlbum { feathers: [moves] }
}

test "a record from before targets were saved still reads, and has none" {
  expect json.decode<FeatherRecord>(record_of(3, hungry_at(9), none))
    == FeatherRecord { number: 3, moves: [script.feed(9, :hungry)], target: none }
}

test "a star from before stars said what had gone still reads" {
  text = `{"key":"3-0","number":3,"moves":[],"target":2,"is_starred":true}`
  expect json.decode<StarRecord>(text)
    == StarRecord { key: "3-0", number: 3, moves: [], target: 2, is_starred: true, gone: none }
}

test "two feathers of the old album that have the same moves have different keys" {
  twins = OldAlbum { feathers: List.filled(2, Bird.jay.script()) }.saved()
  expect twins[0].key != twins[1].key
}

const bad_feathers: List<Text> = [
  hungry_at(-1),
  hungry_at(330),
  `[{"moment":1,"move":{"feed":"fed"}},{"moment":2,"move":{"feed":"brunch"}}]`,
  `[{"moment":1,"move":{"paint":[{"shape":"bar","breadth":"small","pigment":"red"},96]}}]`,
  `[{"moment":1,"move":{"paint":[{"shape":"star","breadth":"small","pigment":"red"},9]}}]`,
  `[{"moment":1,"moment":2,"move":{"feed":"fed"}}]`,
  `[{"moment":1e999,"move":{"feed":"fed"}}]`,
  `[{"moment":1}]`,
  "null",
  `"feather"`,
  "[".repeat(200) + "]".repeat(200),
]

test "whatever is wrong with a feather, and wherever it lies, just that one is left out" (
  good: List<List<Cue>>,
  at: u8,
) {
  for bad in bad_feathers {
    var texts = good.map(moves => json.encode(moves))
    texts.insert(Int(at) % (good.size + 1), bad)
    expect read_old_album(album_of(texts)) == OldAlbum { feathers: good }
  }
}

test "an album reads back as it was saved" (album: OldAlbum) {
  expect read_old_album(json.encode(album)) == album
}

test "a save that's cut short never reads as a different album" {
  whole = album_of([hungry_at(9), hungry_at(50)])
  for size in 0..whole.size { expect read_old_album(whole[..size]) is none }
}
