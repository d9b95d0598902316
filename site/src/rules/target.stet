// A feather to match.
import ./birds { Bird }
import ./feather { Feather }
import ./follicle { Cue, replay }

pub type Target {
  pub readonly name: Text,
  pub readonly note: Text,
  pub readonly script: List<Cue>,
  pub readonly feather: Feather,
}
  // A target is never drawn by hand. It's what an ordinary follicle grows from ordinary moves.
  claim identical(@feather, replay(@script).feather)

pub fn Target.new(name: Str, note: Str, cues: [Cue]) -> Target {
  script = cues.sorted_by(cue => cue.moment)
  Target { name, note, feather: replay(script).feather, script }
}

pub fn Target.numbered(number: Size) -> Target {
  bird = Bird.all[number % Bird.all.size]
  Target(bird.label, bird.note, bird.script())
}
