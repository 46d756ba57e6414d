// Helpers for tests that read what the game prints.

// The same lines, with one space between words, so that a test needn't spell out a table's padding.
pub fn squeezed(printed: Str) -> Text {
  printed.lines().map(line => "{line.words().list().join(" ")}\n").join("")
}

// What follows the first `start`, as far as the next `end`.
pub fn between(printed: Str, start: Str, end: Str) -> Text {
  rest = printed.cut_text(start).1 else panic("{start} wasn't printed")
  rest.cut_text(end).0
}

test "squeezing keeps every line, even an empty one" {
  expect squeezed("  in all    5  14\n\nMarks\n") == "in all 5 14\n\nMarks\n"
}
