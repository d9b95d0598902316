// The page numbers moments from 1, and the code from 0.
import ./birds { Bird }
import ./likeness { likeness, misses }
import ./pulse { Pigment, Tool }
import ./script { feed, paint }

fn score(open: Rework, bird: Bird) -> Int {
  likeness(open.grown.feather, replay(bird.script()).feather)
}

// The moments that have any miss, numbered from 1.
fn marked(open: Rework, bird: Bird) -> List<Int> {
  found = Set.of(misses(open.grown.feather, replay(bird.script()).feather).map(at => at.moment + 1))
  moments(1, 330).filter(moment => found.has(moment))
}

fn moments(first: Int, last: Int) -> List<Int> { List.filled_by(last - first + 1, k => first + k) }

fn step(edit open: Rework, way: Way, times: Int = 1) {
  for _ in 0..times {
    open.apply(:choose(open.neighbor(way) else panic("There's no such move.")))
  }
}

fn change(edit open: Rework, wanted: Change, times: Int = 1) {
  for _ in 0..times {
    expect open.allows(:change(wanted))
    open.apply(:change(wanted))
  }
}

fn add_at(edit open: Rework, moment: Int, move: Move) {
  open.apply(:go_to(moment - 1))
  open.apply(:add(move))
}

test "the jay's late bar is mended a moment at a time" {
  late =
    Bird.jay.script().map(cue => if cue.moment == 24 { Cue { ..cue, moment: 29 } } else { cue })
  var open = Rework(late), scores = List<Int>()
  expect open.sheet.draft.gestures().size == 13
  expect score(open, :jay) == 97 and marked(open, :jay) == moments(25, 29)
  step(edit open, :on, times: 2)
  for _ in 0..5 {
    change(edit open, :shift(:back))
    scores.push(score(open, :jay))
  }

  expect scores == [98, 98, 99, 99, 100] and marked(open, :jay).is_empty()
  expect open.sheet.moment == 24 and open.is_changed()
}

test "a black bar that's shifted onto a later white one lies under it" {
  var open = Rework(Bird.jay.script())
  step(edit open, :on)
  expect not open.is_changed() and not open.allows(:change(:shift(:back)))
  step(edit open, :on)
  change(edit open, :shift(:on), times: 10)
  expect open.grown.feather.rows[24..44].map(row => row.cells[48]?.pigment else :red)
    == List.filled(10, Pigment.blue) + List.filled(5, Pigment.white) + List.filled(5, Pigment.black)
  expect score(open, :jay) == 94
  change(edit open, :shift(:back), times: 10)
  expect score(open, :jay) == 100 and not open.is_changed()
}

test "a hungry spell leaves a fault bar, and then edges that are too narrow" {
  var open = Rework(Bird.jay.script())
  add_at(edit open, 101, :feed(:hungry))
  expect score(open, :jay) == 34 and open.ring.feeding == :hungry
  add_at(edit open, 106, :feed(:fed))
  expect score(open, :jay) == 93 and marked(open, :jay)[..10] == moments(101, 110)

  // Where the feather has any vane, only the fault bar is marked.
  (grown, wanted) = (open.grown.feather, replay(Bird.jay.script()).feather)
  on_vane = misses(grown, wanted).filter(at => grown.at(at.speck()) is not none)
  expect on_vane.all(at => 100 <= at.moment < 105)
  expect on_vane.size == grown.rows[100..105].sum(row => 2 * row.reach)
  open.apply(:undo)
  expect score(open, :jay) == 34 and open.sheet.moment == 105
}

test "Hungry wins over the motmot's Lean, and the paleness afterward isn't marked" {
  var open = Rework(Bird.motmot.script())
  add_at(edit open, 65, :feed(:hungry))
  expect score(open, :motmot) == 77 and marked(open, :motmot) == moments(65, 164)
  (grown, wanted) = (open.grown.feather, replay(Bird.motmot.script()).feather)
  expect misses(grown, wanted).size == wanted.rows[64..164].sum(row => 2 * row.reach)
  expect grown.rows[170].pigment_used() < wanted.rows[170].pigment_used() * 3 / 4
}

test "the flicker's stripe shifts as one move, as far as the tip" {
  var open = Rework(Bird.flicker.script())
  step(edit open, :on, times: 3)
  change(edit open, :shift(:back), times: 60)
  expect score(open, :flicker) == 93 and not open.allows(:change(:shift(:back)))
  change(edit open, :remove)
  expect score(open, :flicker) == 88 and open.chosen() is none
  open.apply(:undo)
  expect score(open, :flicker) == 93 and open.chosen()?.last == 109
}

test "the argus's first eye turns right round the ring" {
  set_time_limit(2m)
  way = each(Way.back, Way.on)
  var open = Rework(Bird.argus.script())
  step(edit open, :on, times: 3)
  expect open.sheet.moment == 48
  change(edit open, :turn(way))
  expect score(open, :argus) == 96 and marked(open, :argus).all(moment => 49 <= moment <= 81)
  change(edit open, :turn(way), times: 95)
  expect score(open, :argus) == 100 and not open.is_changed()
}

test "a bar that's removed and put back, by a touch anywhere, is no change" {
  var open = Rework(Bird.jay.script())
  step(edit open, :on, times: 2)
  change(edit open, :remove)
  expect open.is_changed()
  open.apply(:add(:paint(Tool { shape: :bar, breadth: :medium, pigment: :black }, 7)))
  expect not open.is_changed()
}

test "Previous and Next visit every move in turn, and otherwise go by the moment shown" {
  var open = Rework([feed(0, :lean), feed(0, :fed), feed(50, :lean), feed(90, :fed)])
  for id in 0..4 {
    expect Way.all.map(way => open.neighbor(way) else -1) == [max(id - 2, -1), id]
    step(edit open, :on)
  }

  expect open.neighbor(:on) is none
  open.apply(:go_to(20))
  expect Way.all.map(way => open.neighbor(way) else -1) == [1, 2] and open.chosen()?.id == 3
}

test "Undo goes all the way back, even after more than a thousand changes" {
  set_time_limit(4m)
  var open = Rework([]), steps = 0
  for _ in 0..1001 { open.apply(:add(:feed(:fed))) }
  while open.allows(:undo) {
    open.apply(:undo)
    steps += 1
  }

  expect steps == 1001 and not open.is_changed()
}

// ## A plain model

// Few moments and tools, so that moves often meet, run together and reach the ends.
type Early = Int where 0 <= it <= 5
type Kind = red_dab | blue_dab | spot | bar | hungry
data Sketch { kind: Kind, place: ring.Place }
type Step = go_to(Early) | pick(u8) | change(Change) | add(Sketch) | undo

fn Sketch.move(self) -> Move {
  tool = Tool { shape: :brush, breadth: :small, pigment: :red }
  match @kind {
    :red_dab => :paint(tool, @place)
    :blue_dab => :paint(Tool { ..tool, pigment: :blue }, @place)
    :spot => :paint(Tool { ..tool, shape: :spot }, @place)
    :bar => :paint(Tool { ..tool, shape: :bar }, @place)
    :hungry => :feed(:hungry)
  }
}

// The model is a list of moves, and each is a list of these. `rank` breaks ties within a moment.
data Ranked { moment: Int, rank: Int, sketch: Sketch }

fn changed(move: [Ranked], wanted: Change) -> List<Ranked>? {
  after: List<Ranked> = match wanted {
    :remove => []
    :shift(way) => move.map(it => Ranked { ..it, moment: it.moment + way.step })
    :turn(_) if move[0].sketch.kind is :bar | :hungry => return none
    :turn(way) => move.map(it => {
      Ranked { ..it, sketch: Sketch { ..it.sketch, place: (it.sketch.place + 96 + way.step) % 96 } }
    })
  }

  if after.all(it => 0 <= it.moment <= 329) { after } else { none }
}

test "a rework agrees with a plain model" (
  opened: List<(Early, Sketch)>,
  steps: List<Step>,
  is_near_quill: Bool,
) {
  set_time_limit(5m)
  from = if is_near_quill { 324 } else { 0 }
  var open = Rework(opened.map(it => Cue { moment: from + it.0, move: it.1.move() }))
  var model = List<List<Ranked>>(), earlier = List<(List<List<Ranked>>, Int?, Int)>()
  for rank, (early, sketch) in opened.sorted_by(it => it.0) {
    made = Ranked { moment: from + early, rank, sketch }
    run = model.find_where(
      move => move.any(it => it.sketch.kind == sketch.kind and it.moment >= made.moment - 1)
    )
    if run is some(at) and sketch.kind is :red_dab | :blue_dab {
      model[at].push(made)
    } else {
      model.push([made])
    }
  }

  var chosen: Int? = none, now = 0
  for count, taken in steps {
    match taken {
      :go_to(early) => {
        now = from + early
        open.apply(:go_to(now))
      }
      :pick(number) => {
        order = List
          .filled_by(model.size, k => k)
          .filter(k => not model[k].is_empty())
          .sorted_by(k => model[k][0].moment)
        at = order.get(number) else continue
        (chosen, now) = (some(at), model[at][0].moment)
        open.apply(:choose(open.sheet.draft.gestures()[number].id))
      }
      :change(wanted) => {
        if chosen is some(at) and changed(model[at], wanted) is some(after) {
          earlier.push((model, chosen, now))
          now = after.first()?.moment else now
          model[at] = after
          if wanted == :remove { chosen = none }
        }

        open.apply(:change(wanted))
      }
      :add(sketch) => {
        earlier.push((model, chosen, now))
        chosen = model.size
        model.push([Ranked { moment: now, rank: opened.size + count, sketch }])
        open.apply(:add(sketch.move()))
      }
      :undo => {
        if earlier.pop() is some(before) { (model, chosen, now) = before }
        open.apply(:undo)
      }
    }

    in_order = model.flat_map(move => move).sorted_by(it => (it.moment, it.rank))
    expect open.grown.history
      == in_order.map(it => Cue { moment: it.moment, move: it.sketch.move() })
    expect open.ring.now() == now and open.ring.forming_row() == open.grown.feather.rows[now]
    expect open.allows(:undo) == not earlier.is_empty()
  }
}
