import test_tabs { BrowserTab, open_blank_tab }

fn hungry_at(moment: Int) -> Text { `[{"moment":` + "{moment}" + `,"move":{"feed":"hungry"}}]` }

fn album_of(saved_feathers: [Text]) -> Text { `{"feathers":[` + saved_feathers.join(",") + "]}" }

fn open_with(text: Str) -> BrowserTab {
  tab = open_blank_tab()
  tab.store(:local, "feathers", text)
  tab.visit("/")
  tab
}

// Grows the feather that `hungry_at` describes. This needs no GPU, since it takes no frames.
fn finish_hungry_at(tab: BrowserTab, moment: Int) {
  tab.click("Solo")
  tab.click("Start over")
  for now in 0..330 {
    if now == moment { tab.click("Hungry") }
    tab.click("One moment")
  }
}

test "one unreadable feather doesn't cost the player the others" with test_tabs {
  set_time_limit(2m)
  damaged = album_of([hungry_at(999), hungry_at(9)])
  tab = open_with(damaged)
  expect tab.stored(:local, "feathers") == damaged
  finish_hungry_at(tab, 50)
  expect tab.stored(:local, "feathers") == album_of([hungry_at(9), hungry_at(50)])
  expect tab.stored(:local, "feathers.replaced") == damaged
}

test "a save that isn't an album at all is set aside, and a new one is begun" with test_tabs {
  set_time_limit(2m)
  damaged = each(`{"feathers":[[{"mom`, `{"feathers":7}`)
  tab = open_with(damaged)
  finish_hungry_at(tab, 50)
  expect tab.stored(:local, "feathers") == album_of([hungry_at(50)])
  expect tab.stored(:local, "feathers.unread") == damaged
}

const bad_feathers: List<Text> = [
  hungry_at(-1),
  hungry_at(330),
  `[{"moment":1,"move":{"feed":"fed"}},{"moment":2,"move":{"feed":"brunch"}}]`,
  `[{"moment":1,"move":{"paint":[{"shape":"bar","breadth":"small","pigment":"red"},96]}}]`,
  `[{"moment":1,"move":{"paint":[{"shape":"star","breadth":"small","pigment":"red"},9]}}]`,
  `[{"moment":1,"moment":2,"move":{"feed":"fed"}}]`,
  `[{"moment":1e999,"move":{"feed":"fed"}}]`,
  `[{"moment":1}]`,
  "null",
  `"feather"`,
  "[".repeat(200) + "]".repeat(200),
]

test "whatever is wrong with a feather, and wherever it lies, just that one is left out" (
  good: List<List<Cue>>,
  at: u8,
) {
  for bad in bad_feathers {
    var texts = good.map(moves => json.encode(moves))
    texts.insert(Int(at) % (good.size + 1), bad)
    expect read_album(album_of(texts)) == Album { feathers: good }
  }
}

test "an album reads back as it was saved" (album: Album) {
  expect read_album(json.encode(album)) == album
}

test "a save that's cut short never reads as a different album" {
  whole = album_of([hungry_at(9), hungry_at(50)])
  for size in 0..whole.size { expect read_album(whole[..size]) is none }
}
