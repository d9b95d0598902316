import ./pulse { Shape, Tool }

fn small(shape: Shape, pigment: Pigment, start: Tick) -> Pulse {
  Pulse { tool: Tool { shape, breadth: :small, pigment }, place: 30, start }
}

test "a later mark covers an earlier one, and a wash stays under both" {
  var pattern = Pattern()
  expect pattern.pigment_at(30, 3) == :white
  pattern.add(small(:bar, :black, 0))
  pattern.add(small(:spot, :red, 1))
  pattern.add(small(:wash, :blue, 2))
  expect pattern.pigment_at(30, 3) == :red
  expect pattern.pigment_at(10, 3) == :black
  expect pattern.pigment_at(30, 20) == :blue
}

test "forgetting old pulses changes no color" (pulses: List<Pulse>, place: Place) {
  var tidy = Pattern(), hoard = Pattern()
  for moment in 0..ring.moment_count {
    for added in pulses.filter(it => it.start == moment) {
      tidy.add(added)
      hoard.add(added)
    }

    tidy.forget_before(moment)
    expect tidy.pigment_at(place, moment) == hoard.pigment_at(place, moment)
  }
}
