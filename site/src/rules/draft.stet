// The moves of a feather that's being reworked.
must only panic explicitly

import ./follicle { Cue, Move }
import ./pulse { Tool }
import ./ring { Place, Tick, moment_count, place_count }

// A move as the player sees it. It's a single cue, or a run of brush dabs, and `move` is the first.
pub data Gesture { key id: Int, move: Move, first: Tick, last: Tick }

// `id` is that of the gesture which the cue belongs to.
pub data Line { id: Int, cue: Cue }

// The lines stay in the order that they were opened or added in, however they're shifted, and that
// settles the order of the cues within a moment.
pub type Draft { pub readonly lines: List<Line>, next_id: Int }
  claim every line in @lines { line.id < @next_id }

pub type Change = shift(Way) | turn(Way) | remove

// A step earlier or counterclockwise, or a step later or clockwise.
pub table Way | step: Int {
  back        | -1
  on          | 1
}

// A saved feather's moves may be in any order.
pub fn Draft.new(moves: [Cue]) -> Draft {
  claim if follicle.is_in_order(moves) { result.cues() == moves }

  // Each brush's latest dab.
  var lines = List<Line>(), dabs = Map<Tool, Line>()
  in_order = moves.sorted_by(it => it.moment)
  for index, cue in in_order {
    invariant lines.map(line => line.cue) == in_order[..index]
    invariant every line in lines { line.id < index }
    invariant every _, dab in dabs { dab.id < index }

    var line = Line { id: index, cue }
    if cue.move is :paint(tool, _) and tool.shape == :brush {
      if dabs.get(tool) is some(dab) and cue.moment <= dab.cue.moment + 1 { line.id = dab.id }
      dabs[tool] = line
    }

    lines.push(line)
  }

  Draft { lines, next_id: lines.size }
}

// The moves in the order that a player would make them.
pub fn Draft.cues(self) -> List<Cue> {
  claim follicle.is_in_order(result)
  claim keeps_ties(result, @lines.map(line => line.cue), (a, b) => a.moment < b.moment)

  @lines.map(line => line.cue).sorted_by(cue => cue.moment)
}

// They're in the order in which they begin.
pub fn Draft.gestures(self) -> List<Gesture> {
  var found = Map<Int, Gesture>()
  for line in @lines {
    (id, move, moment) = (line.id, line.cue.move, line.cue.moment)
    found.get_or_insert(id, Gesture { id, move, first: moment, last: moment }).last = moment
  }

  found.values().sorted_by(it => it.first)
}

// Returns the new gesture's id.
pub fn Draft.add(edit self, cue: Cue) -> Int {
  claim @lines == old @lines + [Line { id: result, cue }]
  claim every line in old @lines { line.id != result }

  @lines.push(Line { id: @next_id, cue })
  @next_id += 1
  @next_id - 1
}

pub fn Draft.allows(self, id: Int, change: Change) -> Bool {
  @lines.any(line => line.id == id)
    and @lines.all(
      line => line.id != id or match change {
        :shift(way) => 0 <= line.cue.moment + way.step < moment_count
        :turn(_) => line.cue.move is :paint(tool, _) and not tool.shape.is_all_round()
        :remove => true
      }
    )
}

pub fn Draft.change(edit self, id: Int, change: Change) {
  proved require @allows(id, change)
  claim has_changed(old @lines, @lines, id, change)

  match change {
    :shift(way) => for edit line in @lines {
      if line.id == id { line.cue.moment += way.step }
    }
    :turn(way) => for edit line in @lines {
      if line.id == id and line.cue.move is :paint(tool, place) {
        line.cue.move = :paint(tool, (place + way.step).floor_mod(place_count))
      }
    }
    :remove => @lines.retain(line => line.id != id)
  }
}

pub proof fn earlier_and_then_later_changes_nothing(draft: Draft, id: Int) {
  require draft.allows(id, :shift(:back))
  claim shifted_back_and_on(draft, id).lines == draft.lines
}

fn shifted_back_and_on(take draft: Draft, id: Int) -> Draft {
  proved require draft.allows(id, :shift(:back))
  claim result.lines.size == old draft.lines.size
  claim every index, line in result.lines { line == old draft.lines[index] }

  draft.change(id, :shift(:back))
  draft.change(id, :shift(:on))
  draft
}

// Every line of this gesture has changed, and every other stays just where it was.
pub spec fn has_changed(before: [Line], after: [Line], id: Int, change: Change) -> Bool {
  if after.filter(line => line.id != id) != before.filter(line => line.id != id) { return false }
  if change == :remove {
    return every line in after { line.id != id }
  }

  after.size == before.size and every index, line in before {
    after[index].id == line.id
      and if line.id == id { has_moved(line.cue, after[index].cue, change) }
  }
}

// A shift is by one moment, and a turn is by one place, across the seam if need be.
spec fn has_moved(before: Cue, after: Cue, change: Change) -> Bool {
  match change {
    :shift(way) => after.move == before.move
      and after.moment - before.moment == (if way == :on { 1 } else { -1 })
    :turn(way) => after.moment == before.moment
      and before.move is :paint(tool, from)
      and after.move is :paint(same_tool, to)
      and same_tool == tool
      and (if way == :on { to - from } else { from - to }) is 1 | -95
    :remove => false
  }
}
