// What the player is pointing at: a place on the ring to aim at, or a speck to trace. It's nothing
// while the fan is spread.
import shading { Vec2 }
import ../rules/ring { Origin, Place }
import ../scene/probe { Pick, Subject }
import ../scene/scene { Attention }
import ./picture
import ./sitting
import ./spread

// Growth waits for a trace, so a pointer that's left on a feather lets go after this long.
const trace_seconds = 5.0

// A trace is worked out from this, so it keeps up with the game.
type Focus = nothing | ring(Place) | feather(Pick)
var focus = Focus.nothing
var pointed_at = 0.0

pub live attention: Attention = match @focus {
  :ring(place) => :aiming(place)
  :feather(picked) if probe.trace_back(sitting.game, picked) is some(found) => :tracing(found)
  else => :nothing
}

internal fn look_at(at: Vec2) {
  @pointed_at = picture.time
  @focus = if picture.board.face.place_under(at) is some(place) {
    :ring(place)
  } else if probe.pick_at(sitting.game, picture.board, F32(picture.time), at) is some(picked) {
    :feather(picked)
  } else {
    :nothing
  }
}

internal fn clear() { @focus = :nothing }

internal fn end_trace() {
  if @focus is :feather(_) { clear() }
}

internal fn end_trace_at_rest() {
  if picture.time > @pointed_at + trace_seconds { end_trace() }
}

// ## From the keyboard

// Moves the aim round the ring. It starts at the shaft.
internal fn turn_aim(by: Int) {
  from = @attention.place() else ring.places_per_side
  @focus = :ring((from + by).floor_mod(ring.place_count))
  spread.fold()
}

// Goes from the ring to the unrolled feather, on to the target, and back to the ring.
pub fn trace_next() {
  if @attention is :tracing(found) {
    origin = found.speck.origin()
    if found.subject == :target {
      @focus = :ring(origin.place)
    } else {
      trace_near(:target, origin)
    }

    return
  }

  place = @attention.place() else ring.places_per_side
  moment = sitting.game.at_ring().now() else (ring.moment_count - 1)
  has_grown = sitting.game.unrolled().now() != 0
  trace_near(if has_grown { :unrolled } else { :target }, Origin { place, moment })
}

pub fn move_trace(across: Int = 0, down: Int = 0) {
  :tracing(found) = @attention else return
  from = found.speck.origin()
  place = (from.place + across).clamp(0, ring.place_count - 1)
  moment = (from.moment + down).clamp(0, ring.moment_count - 1)
  trace_near(found.subject, Origin { place, moment })
}

fn trace_near(subject: Subject, origin: Origin) {
  picked =
    probe.pick_near(sitting.game, subject, origin) else panic("Every feather begins with a tip.")
  (@focus, @pointed_at) = (:feather(picked), picture.time)
  spread.fold()
}
