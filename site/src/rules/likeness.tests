import ./follicle { Cue, replay }
import ./script { feed, paint, repeat }

const ground = paint(0, :small, :blue, :wash)

fn barred(first: ring.Tick) -> List<Cue> {
  [ground] + repeat(paint(first, :medium, :black, :bar), 3, 30)
}

fn score(cues: [Cue]) -> Percent { likeness(replay(cues).feather, replay(barred(100)).feather) }

test "the same moves score 100, and one stray dab scores less" {
  expect score(barred(100)) == 100
  expect score(barred(100) + [paint(60, :small, :red, :brush)]) == 99
}

test "a blank feather scores nothing, and the ground color alone scores half" {
  expect score([]) == 0
  expect score([ground]) == 50
}

test "bars lose more the later they come" {
  expect 100 > score(barred(101)) > score(barred(104)) > score(barred(110))
}

test "the wrong feeding loses marks, whether it changes the outline or leaves a fault bar" {
  expect score(barred(100) + [feed(0, :feast)]) < 85
  expect score(barred(100) + [feed(0, :lean)]) < 35
  expect score(barred(100) + [feed(50, :hungry), feed(51, :fed)]) < 100
}

test "a fault bar in the wrong color isn't a true match" {
  script: List<Cue> = [ground, feed(92, :hungry), feed(97, :fed)]
  stained = script + [paint(92, :small, :red, :bar)]
  expect likeness(replay(stained).feather, replay(script).feather) < 100
}

test "an unfinished feather is judged on what has grown" {
  wanted = replay(barred(100)).feather
  expect likeness(replay([ground], moments: 100).feather, wanted) == 100
  expect likeness(Feather(), wanted) == 100
}

fn missed(cues: [Cue], wanted: [Cue]) -> List<Origin> {
  misses(replay(cues).feather, replay(wanted).feather)
}

// Every working cell of these moments.
fn vane(cues: [Cue], from: ring.Tick, until: ring.Tick) -> List<Origin> {
  grown = replay(cues).feather
  List
    .filled_by((until - from) * 96, k => Origin { place: k % 96, moment: from + k / 96 })
    .filter(at => grown.at(at.speck()) is not none)
}

test "a wrong color is a miss, and so is a missing one" {
  with_bar: List<Cue> = [ground, paint(100, :small, :red, :bar)]
  expect missed(with_bar, [ground]) == vane([ground], 100, 105)
  expect missed([ground], with_bar) == vane([ground], 100, 105)
}

test "a wrong or missing fault bar is a miss, but the paleness after it isn't" {
  lean: List<Cue> = [ground, feed(60, :lean)]
  starved: List<Cue> = [ground, feed(60, :hungry), feed(120, :lean)]
  expect replay(starved).feather.rows[125] != replay(lean).feather.rows[125]
  expect missed(starved, lean) == vane(lean, 60, 120)
  expect missed(lean, starved) == vane(lean, 60, 120)
}

test "vane that only one of the two feathers has is a miss" {
  broad: List<Cue> = [ground, feed(0, :feast)]
  narrow = replay([ground]).feather
  edges = vane(broad, 0, 329).filter(at => narrow.at(at.speck()) is none)
  expect edges.size > 1000 and missed(broad, [ground]) == edges and missed([ground], broad) == edges
}
