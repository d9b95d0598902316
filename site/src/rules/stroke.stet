// A brush that's being held down, and when it dabs the ring.
must only panic explicitly

import ./pulse { Tool }
import ./ring { Place }

// `place` is none while it's off the ring. `dabbed` has the places that have had their turn in the
// present moment, and `is_guided` says that it has met the guide's mark.
pub type Stroke { pub readonly place: Place?, dabbed: Set<Place> = Set(), is_guided: Bool = false }

pub fn Stroke.new(place: Place) -> Stroke { Stroke { place } }

pub fn Stroke.move_to(edit self, place: Place?) { @place = place }

pub fn Stroke.begin_moment(edit self) { @dabbed = Set() }

// Takes its turn at its place, and returns whether to paint there. Each place has one turn in a
// moment, and it's wasted if another tool has been picked up. Once the brush has met the guide's
// mark it paints only what `is_asked` for, since no hand can stop on time.
pub fn Stroke.take_turn(edit self, tool: Tool, is_asked: Bool) -> Bool {
  place = @place else return false
  if @dabbed.has(place) { return false }
  @dabbed.add(place)
  if tool.shape != :brush or (@is_guided and not is_asked) { return false }
  @is_guided = is_asked
  true
}
