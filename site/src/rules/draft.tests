import ./birds { Bird }
import ./script { feed, paint, repeat }

fn spans(moves: [Cue]) -> List<(Int, Int)> {
  Draft(moves).gestures().map(it => (Int(it.first), Int(it.last)))
}

fn dab(moment: Tick, out: ring.Steps = 0) -> Cue { paint(moment, :small, :red, :brush, out: out) }

test "the flicker opens as three washes and one brush move" {
  expect spans(Bird.flicker.script()) == [(0, 0), (44, 44), (60, 169), (180, 180)]
  expect spans([]).is_empty()
}

test "a run of dabs may wander and dab twice in a moment, but ends if it skips one" {
  expect spans([dab(5), dab(5, out: 1), dab(6, out: 30), dab(8), dab(9)]) == [(5, 6), (8, 9)]
}

test "only dabs with just the same brush run together" {
  tool = Tool { shape: :brush, breadth: :small, pigment: :red }
  other = each(
    Tool { ..tool, breadth: :large },
    Tool { ..tool, pigment: :blue },
    Tool { ..tool, is_mirrored: false },
  )
  expect spans([dab(5), Cue { moment: 6, move: :paint(other, 48) }]) == [(5, 5), (6, 6)]
  expect spans(repeat(paint(5, :small, :red, :spot), 2, 1)) == [(5, 5), (6, 6)]
}

test "a run goes on past other moves, and each dab keeps its own place among them" {
  bar = paint(6, :small, :blue, :bar)
  moves: List<Cue> = [dab(5), dab(6), bar, dab(6, out: 9), feed(6, :lean), dab(7)]
  expect spans(moves) == [(5, 7), (6, 6), (6, 6)]
  var draft = Draft(moves)
  expect draft.cues() == moves
  draft.change(0, :shift(:on))
  expect draft.cues() == [dab(6), bar, feed(6, :lean), dab(7), dab(7, out: 9), dab(8)]
}

test "an added dab is a move of its own, even beside a run" {
  var draft = Draft([dab(5), dab(6)])
  id = draft.add(dab(7))
  expect draft.gestures().map(it => (it.id == id, Int(it.last))) == [(false, 6), (true, 7)]
}

test "moves that meet keep their order, and added ones come after them, oldest first" {
  var draft = Draft([feed(11, :lean), feed(10, :hungry)])
  first_added = draft.add(feed(9, :fed))
  _ = draft.add(feed(10, :feast))
  draft.change(first_added, :shift(:on))
  draft.change(draft.gestures().last()?.id else 0, :shift(:back))
  expect draft.cues() == [feed(10, :hungry), feed(10, :lean), feed(10, :fed), feed(10, :feast)]
}

test "no part of a move can be shifted off either end" {
  draft = Draft([dab(0), dab(1), dab(328), dab(329)])
  expect draft.gestures().flat_map(it => Way.all.map(way => draft.allows(it.id, :shift(way))))
    == [false, true, true, false]
}

test "a chevron, a spot, an eye or a dab can be turned, and nothing else" {
  draft = Draft(pulse.Shape.all.map(shape => paint(9, :small, :red, shape)) + [feed(9, :lean)])
  expect draft.gestures().map(it => draft.allows(it.id, :turn(each(Way.back, Way.on))))
    == [false, false, true, true, true, true, false]
}

test "a turn takes every dab across the seam or the shaft" {
  tool = Tool { shape: :brush, breadth: :small, pigment: :red }
  var draft = Draft([0, 47, 95].map(place => Cue { moment: 5, move: :paint(tool, place) }))
  (way, places) = each((Way.on, [1, 48, 0]), (Way.back, [95, 46, 94]))
  draft.change(0, :turn(way))
  expect draft.cues() == places.map(place => Cue { moment: 5, move: :paint(tool, place) })
}

test "any moves open as the same feather, and Earlier and then Later changes nothing" (
  moves: List<Cue>,
) {
  var draft = Draft(moves)
  made = follicle.replay(moves).history
  for gesture in draft.gestures() {
    if not draft.allows(gesture.id, :shift(:back)) { continue }
    for way in Way.all { draft.change(gesture.id, :shift(way)) }
    expect draft.cues() == made
  }

  expect draft.cues() == made
}
