// Short ways to write down the moves that make a target.
import ./feeding { Feeding }
import ./follicle { Cue }
import ./pulse { Breadth, Pigment, Shape, Tool }
import ./ring { Steps, Tick }

pub fn feed(moment: Tick, chosen: Feeding) -> Cue { Cue { moment, move: :feed(chosen) } }

// Paints both sides of the ring, `out` places from the shaft.
pub fn paint(
  moment: Tick,
  breadth: Breadth,
  pigment: Pigment,
  shape: Shape,
  out: Steps = 0,
) -> Cue {
  Cue { moment, move: :paint(Tool { shape, breadth, pigment }, ring.place_at(:right, out)) }
}

// Makes a move several times in all, with `gap` moments from each to the next.
pub fn repeat(first: Cue, times: Size, gap: Size) -> List<Cue> {
  List.filled_by(times, turn => Cue { ..first, moment: first.moment + turn * gap })
}
