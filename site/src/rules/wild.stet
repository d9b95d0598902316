// Birds that nobody has seen. Each has a ground color, a motif and a diet, all chosen by a seed.
import random { Rng }
import ./follicle { Cue }
import ./pulse { Breadth, Pigment }
import ./script { feed, paint, repeat }

pub data Invention { name: Text, script: List<Cue> }

type Motif = barred | spotted | pearled | eyed | zigzag | scalloped | royal

const families: List<Text> = ["trogon", "pitta", "coua", "roller", "lory", "quail", "owlet"]

pub fn invent(seed: Int) -> Invention {
  var rng = random.new(seed)
  (ground, marking, accent) = pick(edit rng, schemes)

  // The motifs take turns, so that no two birds in a row are alike.
  motif = Motif.all[seed.floor_mod(Motif.all.size)]
  Invention {
    name: "{ground.label} {motif.name} {pick(edit rng, families)}",
    script: diet(edit rng, motif)
      + washes(edit rng, ground, accent)
      + marks(edit rng, motif, marking, accent),
  }
}

// A ground, a marking that stands out on it, and an accent for the tip or the base.
const schemes: List<(Pigment, Pigment, Pigment)> = [
  (:black, :gold, :red),
  (:black, :white, :blue),
  (:blue, :gold, :black),
  (:blue, :white, :green),
  (:gold, :black, :red),
  (:gold, :blue, :green),
  (:green, :gold, :blue),
  (:green, :white, :black),
  (:red, :black, :gold),
  (:red, :white, :blue),
  (:rust, :white, :black),
  (:white, :black, :gold),
  (:white, :blue, :black),
  (:white, :red, :rust),
]

fn pick<T: Copy>(edit rng: Rng, choices: [T]) -> T { choices[rng.below(choices.size)] }

// Eyes need a broad vane. Other birds may taper, or miss a meal.
fn diet(edit rng: Rng, motif: Motif) -> List<Cue> {
  if motif is :eyed | :royal { return [feed(0, :feast), feed(rng.between(120, 200), :fed)] }
  lapse = rng.between(120, 180)
  match rng.below(4) {
    0 => [feed(lapse, :hungry), feed(lapse + 4, :fed)]
    1 => [feed(lapse, :lean)]
    2 => [feed(0, :lean), feed(16, :fed)]
    else => []
  }
}

fn washes(edit rng: Rng, ground: Pigment, accent: Pigment) -> List<Cue> {
  if rng.chance(0.5) {
    [
      paint(0, :small, accent, :wash),
      paint(rng.between(20, 40), pick(edit rng, Breadth.all), ground, :wash),
    ]
  } else {
    [paint(0, :small, ground, :wash), paint(rng.between(110, 160), :large, accent, :wash)]
  }
}

fn marks(edit rng: Rng, motif: Motif, marking: Pigment, accent: Pigment) -> List<Cue> {
  (start, gap, out) = (rng.between(24, 44), rng.between(28, 40), rng.between(14, 22))
  times = 190 / gap
  match motif {
    :barred =>
      repeat(paint(start, pick(edit rng, [Breadth.small, :medium]), marking, :bar), times, gap)
    :spotted => repeat(paint(start, :medium, marking, :spot, out: out), times, gap)
    :pearled => repeat(paint(start, :medium, marking, :spot), times, gap)
      + repeat(paint(start + gap / 2 + 3, :small, marking, :spot, out: out + 4), times, gap)
    :eyed => repeat(paint(start, :small, marking, :eye, out: out), times, gap)
    :zigzag => repeat(paint(start, :medium, marking, :chevron, out: out), times, gap)
    :scalloped => repeat(paint(start, :large, marking, :spot, out: out + 14), times, gap)
    :royal => repeat(paint(start + 54, :small, marking, :chevron, out: 47), 3, gap)
      + [paint(start, :large, accent, :eye)]
  }
}
