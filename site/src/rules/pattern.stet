// All the pulses that are on the ring, and which of them each cell obeys.
must only panic explicitly

import ./pulse { Pigment, Pulse, Tool }
import ./ring { Origin, Place, Tick }

// Marks lie over washes, and later pulses lie over earlier ones.
pub type Pattern { washes: List<Pulse>, marks: List<Pulse> }
  claim every wash in @washes { wash.tool.shape == :wash }
  claim every mark in @marks { mark.tool.shape != :wash }

pub fn Pattern.new() -> Pattern { Pattern { washes: [], marks: [] } }

pub fn Pattern.add(edit self, added: Pulse) {
  claim every layer: Layer {
    every at: Origin {
      below = (old self).coat(layer, at)
      @coat(layer, at)
        == (if layer == layer_of(added.tool) { cover(added, at, below) } else { below })
    }
  }

  if added.tool.shape == :wash { @washes.push(added) } else { @marks.push(added) }
}

pub fn Pattern.pigment_at(self, place: Place, moment: Tick) -> Pigment {
  spec at = Origin { place, moment }
  claim result == (@coat(:marks, at) else @coat(:washes, at) else :white)

  topmost(@marks, place, moment) else topmost(@washes, place, moment) else :white
}

fn topmost(pulses: [Pulse], place: Place, moment: Tick) -> Pigment? {
  claim result == coat_of(pulses, Origin { place, moment })

  for layer in reverse pulses {
    if layer.pigment_at(place, moment) is some(pigment) { return pigment }
  }

  none
}

// Drops the pulses that can't show from this moment on.
pub fn Pattern.forget_before(edit self, moment: Int) {
  claim every layer: Layer {
    every at: Origin {
      if at.moment >= moment { @coat(layer, at) == (old self).coat(layer, at) }
    }
  }

  proof spent_marks_add_nothing(@marks, moment)
  @marks.retain(mark => not mark.has_run_its_course(moment))
  if @washes.find_last_where(wash => wash.has_run_its_course(moment)) is some(ground) {
    proof a_settled_wash_hides_the_earlier_ones(@washes, ground, moment)
    @washes.remove_range(0, ground)
  }
}

// ## Layers

pub type Layer = washes | marks

pub spec fn layer_of(tool: Tool) -> Layer {
  if tool.shape == :wash { :washes } else { :marks }
}

// A pulse hides what's below it wherever it reaches.
pub spec fn cover(above: Pulse, at: Origin, below: Pigment?) -> Pigment? {
  if above.pigment_at(at.place, at.moment) is some(pigment) { pigment } else { below }
}

// What one layer asks of a cell, if any of its pulses reaches that cell.
pub spec fn Pattern.coat(self, layer: Layer, at: Origin) -> Pigment? {
  coat_of(if layer == :washes { @washes } else { @marks }, at)
}

spec fn coat_of(pulses: [Pulse], at: Origin) -> Pigment? {
  latest = pulses.last() else return none
  cover(latest, at, coat_of(pulses[..pulses.size - 1], at))
}

proof fn spent_marks_add_nothing(marks: [Pulse], moment: Int) {
  require every mark in marks { mark.tool.shape != :wash }
  claim every at: Origin {
    if at.moment >= moment {
      coat_of(marks.filter(mark => not mark.has_run_its_course(moment)), at) == coat_of(marks, at)
    }
  }

  if marks.size > 0 { spent_marks_add_nothing(marks[..marks.size - 1], moment) }
}

proof fn a_settled_wash_hides_the_earlier_ones(washes: [Pulse], ground: Int, moment: Int) {
  require 0 <= ground < washes.size
  require washes[ground].tool.shape == :wash and washes[ground].has_run_its_course(moment)
  claim every at: Origin {
    if at.moment >= moment { coat_of(washes[ground..], at) == coat_of(washes, at) }
  }

  if washes.size > ground + 1 {
    a_settled_wash_hides_the_earlier_ones(washes[..washes.size - 1], ground, moment)
  }
}
