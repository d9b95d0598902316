import ./likeness { likeness }

test "no two birds' feathers could be mistaken for each other" {
  targets = List.filled_by(Bird.all.size, number => Target.numbered(number))
  for later in 0..targets.size {
    for earlier in 0..later {
      expect likeness(targets[earlier].feather, targets[later].feather) < 60
    }
  }
}

// A number that depends on every speck, and on where there isn't one.
fn fingerprint(feathers: [Feather]) -> Int {
  var sum = 0
  for cell in feathers.flat_map(grown => grown.rows.flat_map(made => made.cells)) {
    code = cell.map(it => (Int(it.pigment) * 101 + it.dose) * 2 + Int(it.is_starved) + 1) else 0
    sum = (sum * 1543 + code) % 1_000_000_007
  }

  sum
}

// Saved feathers are regrown from their moves, so a change here would alter the players' too.
test "the targets whose birds never go hungry stay the same, speck for speck" {
  feathers = List
    .filled_by(40, number => Target.numbered(number).feather)
    .filter(grown => grown.rows.all(made => made.feeding != :hungry))
  expect (feathers.size, fingerprint(feathers)) == (31, 341850955)
}
