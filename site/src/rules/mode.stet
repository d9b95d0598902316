// Who makes a feather's moves.
pub table Mode | label: Str | note: Str {
  watch        | "Watch"    | "The bird makes every move"
  guided       | "Guided"   | "The ring waits while you make each move"
  solo         | "Solo"     | "You make every move"
}
