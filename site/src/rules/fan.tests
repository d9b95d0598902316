test "a full fan molts the oldest feather by the same maker" {
  var fan = Fan()
  fan.add(:player, Attempt { moves: [], target: none })
  for _ in 0..17 { fan.add(:bird, Attempt { moves: [], target: 0 }) }
  expect fan.kept.size == 16
  expect fan.kept[..3].map(it => it.serial) == [0, 3, 4]
}
