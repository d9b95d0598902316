import ../rules/pulse { Pigment }

const face = Dial { center: vec2(0, 0), radius: 100 }
const broad = Row(List.filled(96, Pigment.red), 48, :fed, 9600)

// Where the second ridge to the left of the shaft is.
fn second_ridge(moment: Tick, progress: F32) -> Vec2 {
  all_ridges(face, broad, moment, progress)[1].root
}

test "a ridge glides toward the shaft, with no jump between one moment and the next" {
  expect second_ridge(30, 0).x < second_ridge(30, 0.5).x < second_ridge(31, 0.5).x < 0
  expect (second_ridge(30, 1) - second_ridge(31, 0)).length() < 0.01
}
