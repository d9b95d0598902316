// A feather, or as much of one as has grown. It's a record of the ring, with a row for each moment.
must only panic explicitly

import ./ring { Speck, moment_count }
import ./row { Reach, Row, Tissue }

pub type Feather { pub readonly rows: List<Row> } where rows.size <= moment_count
  // Strands move one place at each moment, so the ring can't shrink faster without cutting them.
  claim every moment in 1..@rows.size { @rows[moment].reach >= @rows[moment - 1].reach - 1 }

pub fn Feather.new() -> Feather { Feather { rows: [] } }

pub fn Feather.is_finished(self) -> Bool { @rows.size == moment_count }

// The least reach that the next row can have.
pub fn Feather.least_reach(self) -> Reach { max((@rows.last()?.reach else 0) - 1, 0) }

pub fn Feather.add(edit self, take added: Row) {
  proved require not @is_finished() and added.reach >= @least_reach()

  @rows.push(added)
}

// This is none for a speck that's outside the vane, or hasn't grown yet.
pub fn Feather.at(self, speck: Speck) -> Tissue? {
  origin = speck.origin()
  if origin.moment < @rows.size { @rows[origin.moment].cells[origin.place] } else { none }
}

pub fn Feather.pigment_used(self) -> Int { @rows.sum(made => made.pigment_used()) }

// In a finished feather, each speck has another beside it on the way to the shaft.
pub proof fn every_strand_joins_the_shaft(feather: Feather, speck: Speck, inner: Speck) {
  require feather.is_finished() and feather.at(speck) is not none
  require inner.side == speck.side
    and inner.strand == speck.strand
    and inner.steps == speck.steps - 1
  claim feather.at(inner) is not none
}

// A speck is starved if, and only if, the bird was hungry at the moment that made it.
pub proof fn hunger_leaves_its_mark(feather: Feather, speck: Speck) {
  claim if feather.at(speck) is some(tissue) {
    tissue.is_starved == (feather.rows[speck.origin().moment].feeding == :hungry)
  }
}
