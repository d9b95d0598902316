// The follicle grows one feather. Moves are the only way to influence it, whoever makes them.
must only panic explicitly

import json { Json }
import ./feather { Feather }
import ./feeding { Feeding, Vigor }
import ./pattern { Layer, Pattern }
import ./pulse { Pigment, Pulse, Tool }
import ./ring { Origin, Place, Tick, moment_count }
import ./row { Reach, Row }

part laws

// The most pigment that the pulp can hold. It starts full.
pub const store_capacity = 200_000

// The ring draws on at most a sixteenth of the store at each moment, so colors fade and don't stop.
const store_shares = 16

pub type Move = feed(Feeding) | paint(Tool, Place)
pub Move is Json

// A move, and when it's made.
pub data Cue { moment: Tick, move: Move }
pub Cue is Json

pub type Follicle {
  pub readonly feather: Feather = Feather(),
  pub readonly feeding: Feeding = :fed,
  pub readonly store: Int = store_capacity,
  pub readonly history: List<Cue> = [],
  pattern: Pattern = Pattern(),
  vigor: Vigor = Feeding.fed.vigor,
}
  // The pigment in the feather and in the store never comes to more than has been supplied.
  claim 0 <= @store <= store_capacity
  claim @feather.pigment_used() + @store <= supplied(@feather)
  claim @store == store_after(@feather.rows)
  // Nothing but the feeding sets the width of the vane.
  claim @vigor == vigor_after(@feather.rows)
  claim every moment in 0..@feather.rows.size {
    @feather.rows[moment].reach == reach_after(@feather.rows[..moment])
  }
  // The feather is just what the moves in the history grow, and nothing else has a say in it.
  claim is_grown_from(@feather.rows, @history)
  claim is_in_order(@history) and every cue in @history { cue.moment <= @feather.rows.size }
  claim every moment in @feather.rows.size..=moment_count {
    @feeding == feeding_at(@history, moment)
  }
  claim every layer: Layer {
    every at: Origin {
      if at.moment >= @feather.rows.size {
        @pattern.coat(layer, at) == painted(@history, layer, at)
      }
    }
  }

spec fn supplied(grown: Feather) -> Int {
  store_capacity + grown.rows.sum(made => made.feeding.ration)
}

pub fn Follicle.new() -> Follicle { Follicle {} }

// The moment that's forming now, or none once the feather is finished.
pub fn Follicle.now(self) -> Tick? { Tick.of(@feather.rows.size) }

pub fn Follicle.make(edit self, move: Move) {
  claim identical(@feather, old @feather)
  claim if move is :feed(chosen) and not @feather.is_finished() {
    @feeding == chosen
  } else {
    @feeding == old @feeding
  }

  claim @history
    == old @history + (if @now() is some(now) { [Cue { moment: now, move }] } else { [] })

  moment = @now() else return
  proof a_move_leaves_the_past_alone(@feather.rows, @history, Cue { moment, move })
  @history.push(Cue { moment, move })
  match move {
    :feed(chosen) => @feeding = chosen
    :paint(tool, place) => @pattern.add(Pulse { tool, place, start: moment })
  }
}

// The pigment that each place is being asked for, whether or not it's making a barb.
pub fn Follicle.signals(self) -> List<Pigment> {
  claim result.size == ring.place_count
  claim if @now() is some(now) { result == colors_at(@history, now) }

  moment = @now() else (moment_count - 1)
  List.filled_by(ring.place_count, place => @pattern.pigment_at(place, moment))
}

// The row that `grow` will add, unless a move comes first.
pub fn Follicle.forming_row(self) -> Row? {
  claim (result is none) == @feather.is_finished()
  claim if result is some(made) and not @feather.is_finished() {
    follows(made, @feather.rows, @history)
  }

  moment = try @now()
  reach = max(natural_reach(moment, @vigor), @feather.least_reach())
  Row(@signals(), reach, @feeding, @store / store_shares)
}

pub fn Follicle.grow(edit self) {
  spec before = old @feather.rows
  claim @feather.rows.size == min(before.size + 1, moment_count)
  claim every moment in 0..before.size { identical(@feather.rows[moment], before[moment]) }
  claim identical(@history, old @history)
  claim if before.size < moment_count {
    made = @feather.rows[before.size]
    made.is_made_from((old self).signals(), made.reach, old @feeding, old @store / 16)
      and @store == min(old @store - made.pigment_used() + (old @feeding).ration, store_capacity)
  }

  // A feast keeps up with any painting, and any food at all leaves the store with some color in it.
  claim if old @feeding == :feast { @store >= old @store }
  claim if before.size < moment_count and old @feeding != :hungry {
    @store / 16 >= ring.place_count
  }

  formed = @forming_row() else return
  @store = min(@store - formed.pigment_used() + @feeding.ration, store_capacity)
  @feather.add(formed)
  @vigor = next_vigor(@vigor, @feeding)
  @pattern.forget_before(@feather.rows.size)
}

// Makes the script's moves for the present moment.
pub fn Follicle.make_due(edit self, script: [Cue]) {
  claim identical(@feather, old @feather)
  claim @history == old @history + script.filter(cue => cue.moment == @feather.rows.size)

  for cue in script {
    if @now() == cue.moment { @make(cue.move) }
  }
}

// A new follicle that has followed a script for so many moments.
pub fn replay(script: [Cue], moments: Int = moment_count) -> Follicle {
  // A saved feather can hold any moves at all, in any order.
  claim never panics
  claim terminates
  claim result.feather.rows.size == moments.clamp(0, moment_count)
  claim if is_in_order(script) {
    result.history == made_before(script, moments) and is_grown_from(result.feather.rows, script)
  }

  var follicle = Follicle()
  for moment in 0..moments {
    invariant follicle.feather.rows.size == min(moment, moment_count)
    invariant if is_in_order(script) { follicle.history == made_before(script, moment) }

    proof if is_in_order(script) { due_moves_come_next(script, moment) }
    follicle.make_due(script)
    follicle.grow()
  }

  proof if is_in_order(script) { later_moves_change_nothing(follicle.feather.rows, script) }
  follicle
}

// The follicle as it was while it made this moment's row.
pub fn replay_into(script: [Cue], moment: Tick) -> Follicle {
  claim result.now() == moment
  claim if is_in_order(script) { result.history == made_before(script, moment + 1) }

  var past = replay(script, moments: moment)
  proof if is_in_order(script) { due_moves_come_next(script, moment) }
  past.make_due(script)
  past
}

// The feather that will result if no more moves are made.
pub fn Follicle.forecast(self) -> Feather {
  claim result.is_finished() and is_grown_from(result.rows, @history)

  var future = copy self
  for _ in @feather.rows.size..moment_count { future.grow() }
  future.feather
}

// The vane has a rounded tip, and tapers to a bare quill. This is its width in thousandths.
const outline: List<Vigor> = List.filled_by(moment_count, moment => {
  from_tip = max(1.0 - (F64(moment) + 0.5) / 78.0, 0.0)
  to_quill = ((F64(moment) - 190.0) / 88.0).clamp(0.0, 1.0)
  width = (1.0 - from_tip * from_tip).sqrt() * (1.0 - to_quill.powi(3))
  (width * 1000.0).to_int_clamped(0, 1000)
})

fn natural_reach(moment: Tick, vigor: Vigor) -> Reach {
  (ring.places_per_side * outline[moment] * vigor).ceil_div(1000 * 1000)
}

fn next_vigor(vigor: Vigor, eaten: Feeding) -> Vigor { (vigor * 13 + eaten.vigor) / 14 }

// ## The store

// At each moment, the store loses what the row used and gains the ration. What won't fit is lost.
spec fn store_after(rows: [Row]) -> Int {
  latest = rows.last() else return 200_000
  min(store_after(rows[..rows.size - 1]) - latest.pigment_used() + latest.feeding.ration, 200_000)
}

// ## Food and width

spec fn vigor_after(rows: [Row]) -> Vigor {
  latest = rows.last() else return Feeding.fed.vigor
  next_vigor(vigor_after(rows[..rows.size - 1]), latest.feeding)
}

// The reach of the row that follows these.
spec fn reach_after(rows: [Row]) -> Int {
  require rows.size < moment_count

  max(natural_reach(rows.size, vigor_after(rows)), (rows.last()?.reach else 0) - 1)
}

// From the least food to the most. Hungry and Lean tie, so neither may grow the wider vane.
table rank(eaten: Feeding) -> Int {
  :hungry or :lean => 0
  :fed             => 1
  :feast           => 2
}

// If one bird has never had more food than another, its vane is no wider, whatever was painted.
pub proof fn less_food_never_widens_the_vane(less: Follicle, more: Follicle, moment: Tick) {
  spec narrow = less.feather.rows
  spec wide = more.feather.rows

  require moment < narrow.size and moment < wide.size
  require every earlier in 0..moment {
    rank(narrow[earlier].feeding) <= rank(wide[earlier].feeding)
  }

  claim narrow[moment].reach <= wide[moment].reach
  claim vigor_after(narrow[..moment]) <= vigor_after(wide[..moment])

  if moment > 0 { less_food_never_widens_the_vane(less, more, moment - 1) }
}
