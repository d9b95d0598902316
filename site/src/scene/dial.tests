const sample = Dial { center: vec2(300, 200), radius: 100 }

test "every place can be touched where it's drawn" (place: Place) {
  expect sample.place_under(sample.point(place, each(0.5, 0.75, 1))) == place
}

test "the shaft is at the top, the seam is at the bottom, and left is left" {
  touches = [vec2(299, 120), vec2(301, 120), vec2(299, 280), vec2(301, 280), vec2(220, 200)]
  expect touches.filter_map(at => sample.place_under(at)) == [47, 48, 0, 95, 24]
}

test "the pulp and the paper aren't places" {
  expect sample.place_under(vec2(305, 205)) is none
  expect sample.place_under(vec2(450, 200)) is none
}
