test "a full fan molts the oldest feather by the same maker" {
  var fan = Fan()
  fan.add(:player, [])
  for _ in 0..17 { fan.add(:bird, []) }
  expect fan.kept.size == 16
  expect fan.kept[..3].map(it => it.serial) == [0, 3, 4]
}
