fn lone(shape: Shape, breadth: Breadth, place: Place) -> Pulse {
  Pulse { tool: Tool { shape, breadth, pigment: :blue, is_mirrored: false }, place, start: 10 }
}

fn reached(pulse: Pulse, moment: Tick) -> List<Int> {
  List.filled_by(96, place => place).filter(place => pulse.pigment_at(place, moment) is not none)
}

test "a bar colors the whole ring for a few moments" {
  bar = lone(:bar, :small, 20)
  expect [9, 10, 14, 15].map(moment => reached(bar, moment).size) == [0, 96, 96, 0]
}

test "a spot swells and then shrinks" {
  spot = lone(:spot, :small, 20)
  expect List.filled_by(11, age => reached(spot, 9 + age).size) == [0, 5, 7, 9, 9, 9, 9, 9, 7, 5, 0]
}

test "a spot on the seam reaches both edges of the feather" {
  expect reached(lone(:spot, :small, 0), 10) == [0, 1, 2, 94, 95]
}

test "a chevron is two waves that run apart" {
  expect reached(lone(:chevron, :small, 20), 16) == [14, 15, 16, 17, 18, 22, 23, 24, 25, 26]
}

test "a mirrored pulse appears on both sides of the shaft" {
  dab = Pulse { tool: Tool { shape: :brush, breadth: :small, pigment: :red }, place: 40, start: 0 }
  expect reached(dab, 0) == [39, 40, 41, 54, 55, 56]
}

test "an eye has a pupil, an iris, a halo and a rim" {
  eye = lone(:eye, :large, 48)
  expect [48, 62, 72, 78].filter_map(place => eye.pigment_at(place, 45))
    == [:black, :blue, :rust, :gold]
  expect eye.pigment_at(82, 45) is none
}

test "a broad wash sets in gradually" {
  wash = lone(:wash, :large, 20)
  expect reached(wash, 10).size < 10
  expect 30 < reached(wash, 50).size < 70
}

test "once a pulse has run its course, a wash is everywhere and a mark is gone" (
  tool: Tool,
  place: Place,
) {
  pulse = Pulse { tool, place, start: 10 }
  expect reached(pulse, 9).is_empty()
  expect reached(pulse, 10 + tool.lifetime()).size == (if tool.shape == :wash { 96 } else { 0 })
}
