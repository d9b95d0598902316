import ./likeness { likeness }

test "no two birds' feathers could be mistaken for each other" {
  targets = List.filled_by(Bird.all.size, number => Target.numbered(number))
  for later in 0..targets.size {
    for earlier in 0..later {
      expect likeness(targets[earlier].feather, targets[later].feather) < 60
    }
  }
}
