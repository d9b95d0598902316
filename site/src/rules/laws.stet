// What a list of moves has to grow. Only proofs use this, so it looks at every move afresh for each
// speck, and keeps and forgets nothing.
part of follicle

// These rows are just what the moves grow, in color, dose, width and hunger.
pub spec fn is_grown_from(rows: [Row], moves: [Cue]) -> Bool {
  rows.size <= moment_count
    and every moment in 0..rows.size { follows(rows[moment], rows[..moment], moves) }
}

// A row has the colors and the feeding that the moves give its moment, and shares out a sixteenth
// of the store that the earlier rows have left.
spec fn follows(made: Row, earlier: [Row], moves: [Cue]) -> Bool {
  require earlier.size < moment_count

  made.is_made_from(
    colors_at(moves, earlier.size),
    reach_after(earlier),
    feeding_at(moves, earlier.size),
    store_after(earlier) / 16,
  )
}

spec fn feeding_at(moves: [Cue], moment: Int) -> Feeding {
  latest = moves.last() else return :fed
  if latest.move is :feed(chosen) and latest.moment <= moment { return chosen }
  feeding_at(moves[..moves.size - 1], moment)
}

// A cell takes the color of the latest mark to reach it, or else of the latest wash, or none.
pub spec fn color_at(moves: [Cue], at: Origin) -> Pigment {
  painted(moves, :marks, at) else painted(moves, :washes, at) else :white
}

spec fn painted(moves: [Cue], layer: Layer, at: Origin) -> Pigment? {
  latest = moves.last() else return none
  below = painted(moves[..moves.size - 1], layer, at)
  if latest.move is :paint(tool, place) and pattern.layer_of(tool) == layer {
    return pattern.cover(Pulse { tool, place, start: latest.moment }, at, below)
  }

  below
}

spec fn colors_at(moves: [Cue], moment: Tick) -> [Pigment] {
  claim result.size == ring.place_count
  claim every place: Place { result[place] == color_at(moves, Origin { place, moment }) }

  range_list(0, ring.place_count).map(place => color_at(moves, Origin { place, moment }))
}

pub spec fn is_in_order(moves: [Cue]) -> Bool {
  every later in 0..moves.size {
    every earlier in 0..later { moves[earlier].moment <= moves[later].moment }
  }
}

pub spec fn made_before(moves: [Cue], moment: Int) -> [Cue] {
  moves.filter(cue => cue.moment < moment)
}

// Every speck has the color that the paint moves give its own place and moment.
pub proof fn each_speck_has_the_color_that_was_painted(grower: Follicle, speck: ring.Speck) {
  claim if grower.feather.at(speck) is some(tissue) {
    tissue.pigment == color_at(grower.history, speck.origin())
      and tissue.is_starved == (feeding_at(grower.history, speck.origin().moment) == :hungry)
  }
}

// The fan keeps only a feather's moves, and grows it again from those.
pub proof fn a_feather_regrows_from_its_moves(grower: Follicle) {
  spec again = replay(grower.history, moments: grower.feather.rows.size).feather
  claim identical(again, grower.feather)

  the_same_moves_grow_the_same_rows(again.rows, grower.feather.rows, grower.history)
}

// The laws leave nothing open.
pub proof fn the_same_moves_grow_the_same_rows(shorter: [Row], longer: [Row], moves: [Cue]) {
  require is_grown_from(shorter, moves) and is_grown_from(longer, moves)
  require shorter.size <= longer.size
  claim identical(shorter, longer[..shorter.size])

  if shorter.size > 0 {
    last = shorter.size - 1
    the_same_moves_grow_the_same_rows(shorter[..last], longer, moves)
  }
}

proof fn later_moves_change_nothing(rows: [Row], moves: [Cue]) {
  require is_grown_from(rows, made_before(moves, rows.size))
  claim is_grown_from(rows, moves)

  later_moves_reach_no_cell(moves, rows.size)
  prove every moment in 0..rows.size {
    colors_at(made_before(moves, rows.size), moment) == colors_at(moves, moment)
  }
}

proof fn later_moves_reach_no_cell(moves: [Cue], now: Int) {
  claim every moment in 0..now {
    feeding_at(made_before(moves, now), moment) == feeding_at(moves, moment)
  }

  claim every layer: Layer {
    every at: Origin {
      if at.moment < now {
        painted(made_before(moves, now), layer, at) == painted(moves, layer, at)
      }
    }
  }

  if moves.size > 0 { later_moves_reach_no_cell(moves[..moves.size - 1], now) }
}

proof fn due_moves_come_next(moves: [Cue], now: Int) {
  require is_in_order(moves)
  claim made_before(moves, now + 1)
    == made_before(moves, now) + moves.filter(cue => cue.moment == now)

  if moves.size > 0 { due_moves_come_next(moves[..moves.size - 1], now) }
}

proof fn a_move_leaves_the_past_alone(rows: [Row], moves: [Cue], added: Cue) {
  require is_grown_from(rows, moves) and added.moment >= rows.size
  claim is_grown_from(rows, moves + [added])

  prove every moment in 0..rows.size {
    colors_at(moves + [added], moment) == colors_at(moves, moment)
  }

  prove every moment in 0..rows.size {
    feeding_at(moves + [added], moment) == feeding_at(moves, moment)
  }
}
