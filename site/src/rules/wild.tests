test "every seed invents a bird that has markings, and always the same one" (seed: Int) {
  bird = invent(seed)
  expect bird == invent(seed)
  expect bird.script.count(cue => cue.move is :paint(tool, _) and tool.shape != :wash) >= 4
}
