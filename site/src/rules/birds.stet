// Feathers after those of real birds. Each one shows something else that the ring can do.
import ./follicle { Cue }
import ./script { feed, paint, repeat }

pub table Bird | label: Str           | note: Str {
  peacock      | "Indian peafowl"     | "A feast for the eye, then lean days for the stem."
  waxwing      | "Cedar waxwing"      | "The tip is the oldest part, so it's painted first."
  jay          | "Eurasian jay"       | "Each bar is one flash of the whole ring."
  woodpecker   | "Spotted woodpecker" | "One spot on the seam is split between two edges."
  pheasant     | "Common pheasant"    | "A wave that runs round the ring leaves a chevron."
  hawk         | "Hungry young hawk"  | "Every missed meal leaves a pale fault bar."
  motmot       | "Motmot"             | "The ring narrows and widens with the feeding."
  flicker      | "Northern flicker"   | "A brush that's held still draws a stripe."
  macaw        | "Scarlet macaw"      | "Broad washes set in slowly, a strand at a time."
  argus        | "Great argus"        | "A row of eyes, all painted on the same few cells."
  guineafowl   | "Guineafowl"         | "Quick small pulses, like raindrops."
}

pub fn Bird.script(self) -> List<Cue> {
  match self {
    :peacock => [
      feed(0, :feast),
      paint(0, :small, :green, :wash),
      paint(34, :large, :blue, :eye),
      feed(108, :fed),
      feed(126, :lean),
      paint(170, :large, :gold, :wash),
    ]
    :waxwing => [
      paint(0, :small, :gold, :wash),
      paint(48, :small, :black, :wash),
      paint(110, :large, :rust, :wash),
    ]
    :jay => [paint(0, :small, :blue, :wash)]
      + repeat(paint(24, :medium, :black, :bar), 6, 36)
      + repeat(paint(34, :small, :white, :bar), 6, 36)
    :woodpecker => [feed(0, :feast), paint(0, :small, :black, :wash)]
      + repeat(paint(52, :large, :white, :spot, out: 42), 4, 44)
    :pheasant => [paint(0, :small, :rust, :wash), paint(30, :large, :gold, :wash)]
      + repeat(paint(18, :medium, :black, :chevron, out: 47), 6, 34)
    :hawk => [paint(0, :small, :rust, :wash), paint(0, :medium, :white, :bar)]
      + [paint(24, :large, :black, :bar)]
      + repeat(feed(92, :hungry), 3, 46)
      + repeat(feed(97, :fed), 3, 46)
    :motmot => [
      paint(0, :small, :black, :wash),
      paint(26, :medium, :blue, :wash),
      feed(64, :lean),
      paint(150, :large, :green, :wash),
      feed(164, :fed),
    ]
    :flicker => [paint(0, :small, :black, :wash), paint(44, :medium, :red, :wash)]
      + repeat(paint(60, :large, :black, :brush), 110, 1)
      + [paint(180, :large, :white, :wash)]
    :macaw => [
      feed(0, :feast),
      paint(0, :small, :blue, :wash),
      paint(44, :medium, :green, :wash),
      paint(76, :medium, :gold, :wash),
      paint(120, :large, :red, :wash),
    ]
    :argus => [feed(0, :feast), paint(0, :small, :rust, :wash)]
      + repeat(paint(48, :medium, :gold, :eye, out: 21), 4, 46)
      + repeat(paint(84, :small, :white, :spot, out: 39), 3, 46)
    :guineafowl => [paint(0, :small, :black, :wash)]
      + repeat(paint(20, :small, :white, :spot, out: 8), 8, 28)
      + repeat(paint(34, :small, :white, :spot, out: 19), 8, 28)
      + repeat(paint(48, :small, :white, :spot, out: 30), 7, 28)
  }
}
