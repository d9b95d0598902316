import ./pulse { Shape }

fn paint(moment: Tick, shape: Shape, pigment: Pigment) -> Cue {
  Cue { moment, move: :paint(Tool { shape, breadth: :small, pigment }, 48) }
}

fn feed(moment: Tick, chosen: Feeding) -> Cue { Cue { moment, move: :feed(chosen) } }

test "a feather that's left alone is white, uses no pigment and ends in a bare quill" {
  grown = replay([]).feather
  expect grown.is_finished() and grown.pigment_used() == 0
  expect [0, 150, 300].map(moment => grown.rows[moment].reach) == [5, 38, 0]
}

test "a bar costs a full dose for each speck that it colors" {
  expect replay([paint(150, :bar, :black)]).feather.pigment_used() == 5 * 76 * 100
}

test "feeding sets the width of the vane" {
  reaches = [Feeding.lean, :fed, :feast].map(it => replay([feed(0, it)]).feather.rows[150].reach)
  expect reaches == [10, 38, 48]
}

fn reaches_at(moments: [Tick], script: [Cue]) -> List<Int> {
  rows = replay(script).feather.rows
  moments.map(moment => rows[moment].reach)
}

test "a hungry bird's vane is as narrow as a lean one's" {
  expect [Feeding.hungry, :lean, :fed, :feast].flat_map(it => reaches_at([149], [feed(0, it)]))
    == [10, 10, 38, 48]
}

test "giving a hungry bird a little food doesn't shrink its vane" {
  expect reaches_at([119, 149, 179], [feed(0, :hungry), feed(120, :lean)]) == [10, 10, 10]
}

test "starving a lean bird marks its vane, and doesn't widen it" {
  script = [feed(0, :lean), feed(120, :hungry)]
  expect reaches_at([119, 149, 179], script) == [10, 10, 10]
  for moment, made in replay(script).feather.rows {
    expect made.cells.all(cell => cell is none or cell?.is_starved == (moment >= 120))
  }
}

test "a missed meal narrows the vane by a cell at each moment, and marks both sides" {
  rows = replay([feed(100, :hungry), feed(105, :fed)]).feather.rows
  expect rows[99..106].map(it => it.reach) == [38, 38, 37, 36, 35, 34, 33]
  expect rows[99..106].map(it => it.cells.count(cell => cell?.is_starved == true))
    == [0, 76, 74, 72, 70, 68, 0]
}

test "a wash fades once it has drained the store, unless the bird feasts" {
  fed = replay([paint(0, :wash, :red)]).feather
  feasted = replay([paint(0, :wash, :red), feed(0, :feast)]).feather
  expect [20, 200].map(moment => fed.rows[moment].cells[48]?.dose else 0) == [100, 86]
  expect feasted.rows[200].cells[48]?.dose == 100
}

test "a bird that's never fed can use only what it began with" {
  grown = replay([feed(0, :hungry), paint(0, :wash, :black)]).feather
  expect 199_000 < grown.pigment_used() <= 200_000
  expect grown.rows[220].cells[48]?.dose == 0
}

test "the store loses what each row uses, gains each ration, and overflows when it's full" {
  script = [feed(150, :lean), paint(150, :bar, :black), feed(152, :hungry), feed(155, :feast)]

  // The bar lasts five moments, and colors 76, 74, 72, 70 and 68 cells.
  expect [150, 151, 152, 153, 155, 156, 158, 159].map(it => replay(script, moments: it).store)
    == [200_000, 194_400, 189_000, 181_800, 168_000, 177_600, 196_800, 200_000]
}

test "a hungry spell marks the whole width of the vane, for just as long as it lasts" {
  rows = replay([feed(150, :hungry), feed(152, :fed)]).feather.rows
  expect rows[149..153].map(it => it.cells.count(cell => cell?.is_starved == true))
    == [0, 76, 74, 0]
}

test "a feather can be grown again from its history, and always closes to a quill" (
  script: List<Cue>,
) {
  first = replay(script)
  expect replay(first.history).feather == first.feather
  expect first.feather.rows[moment_count - 1].reach == 0
}

test "the forecast is what grows if nothing more is done" {
  script = [paint(0, :wash, :gold), paint(40, :eye, :blue)]
  expect replay(script, moments: 45).forecast() == replay(script).feather
}

fn forecast_on(take grower: Follicle, chosen: Feeding) -> List<Row> {
  grower.make(:feed(chosen))
  grower.forecast().rows
}

test "less food never widens the forecast, and Hungry narrows it just as Lean does" (
  script: List<Cue>,
  now: Tick,
) {
  begun = replay(script, moments: now)
  (hungry, lean) = (forecast_on(begun, :hungry), forecast_on(begun, :lean))
  (fed, feast) = (forecast_on(begun, :fed), forecast_on(begun, :feast))
  for moment in 0..moment_count {
    expect hungry[moment].reach == lean[moment].reach
    expect lean[moment].reach <= fed[moment].reach <= feast[moment].reach
  }
}
