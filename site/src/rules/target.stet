// A feather to match.
must only panic explicitly

import ./birds { Bird }
import ./feather { Feather }
import ./follicle { Cue, replay }
import ./wild

pub type Target {
  pub readonly name: Text,
  pub readonly note: Text,
  pub readonly script: List<Cue>,
  pub readonly feather: Feather,
}
  // A target is never drawn by hand. It's what an ordinary follicle grows from ordinary moves.
  claim identical(@feather, replay(@script).feather)
  claim follicle.is_in_order(@script)
  claim @feather.is_finished() and follicle.is_grown_from(@feather.rows, @script)

pub fn Target.new(name: Str, note: Str, cues: [Cue]) -> Target {
  script = cues.sorted_by(cue => cue.moment)
  Target { name, note, feather: replay(script).feather, script }
}

// The real birds come first, and then there's no end of invented ones.
pub fn Target.numbered(number: Size) -> Target {
  claim never panics
  claim terminates

  if Bird.all.get(number) is some(bird) { return Target(bird.label, bird.note, bird.script()) }
  invented = wild.invent(number)
  Target(invented.name, "No field guide has this bird.", invented.script)
}
