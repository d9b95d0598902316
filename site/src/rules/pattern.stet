// All the pulses that are on the ring, and which of them each cell obeys.
import ./pulse { Pigment, Pulse }
import ./ring { Place, Tick }

// Marks lie over washes, and later pulses lie over earlier ones.
pub type Pattern { washes: List<Pulse>, marks: List<Pulse> }

pub fn Pattern.new() -> Pattern { Pattern { washes: [], marks: [] } }

pub fn Pattern.add(edit self, added: Pulse) {
  if added.tool.shape == :wash { @washes.push(added) } else { @marks.push(added) }
}

pub fn Pattern.pigment_at(self, place: Place, moment: Tick) -> Pigment {
  topmost(@marks, place, moment) else topmost(@washes, place, moment) else :white
}

fn topmost(pulses: [Pulse], place: Place, moment: Tick) -> Pigment? {
  for layer in reverse pulses {
    if layer.pigment_at(place, moment) is some(pigment) { return pigment }
  }

  none
}

// Drops the pulses that can't show from this moment on.
pub fn Pattern.forget_before(edit self, moment: Int) {
  @marks.retain(mark => not mark.has_run_its_course(moment))
  if @washes.find_last_where(wash => wash.has_run_its_course(moment)) is some(ground) {
    @washes.remove_range(0, ground)
  }
}
