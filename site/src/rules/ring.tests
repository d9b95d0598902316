test "a strand spirals toward the shaft, one place at each moment" {
  specks = [2, 1, 0].map(steps => Speck { side: :left, strand: 100, steps })
  expect specks.map(speck => speck.origin().place) == [45, 46, 47]
  expect specks.map(speck => speck.origin().moment) == [98, 99, 100]
}

test "neighbors across the seam end up on opposite edges of the feather" {
  expect distance(0, 95) == 1
  expect Origin { place: 0, moment: 10 }.speck() == Speck { side: :left, strand: 57, steps: 47 }
  expect Origin { place: 95, moment: 10 }.speck() == Speck { side: :right, strand: 57, steps: 47 }
}

test "three strands make a barb" {
  barbs = [48, 49, 50, 51].map(place => Origin { place, moment: 30 }.speck().barb())
  expect barbs == [10, 10, 10, 11]
}
