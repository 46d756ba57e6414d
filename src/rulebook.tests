fn has_row(table_text: Str, cells: Str) -> Bool {
  table_text.lines().any(line => line.words().list().join(" ") == cells)
}

test "each card is published with its frequencies and its worth" {
  expect has_row(card_frequencies(), "pulse No beat at his wrist strong tree 6 2 x3.00")
  expect has_row(card_frequencies(), "parrot Polly saw him pack it strong chest 1 6 x0.17")
  expect has_row(card_frequencies(), "branch (a blank) 8 8 -")
}

test "the model of silence is published, with what silence is worth" {
  expect has_row(model_of_silence(), "still hidden calm afraid asked")
  expect has_row(model_of_silence(), "strong tree 8/10 6/10 1/10")
  expect has_row(model_of_silence(), "mild chest 10/10 10/10 3/10")
  expect has_row(model_of_silence(), "gaze x0.95 x0.90 x0.59")
}

test "the stakes and the river are published" {
  expect text().contains("He wins 5 pearls")
  expect text().contains("pays 1 pearl to ask a question, or swims a stroke. She wins 40")
  expect text().contains("Each shore is 2 strokes from midstream. She has 5 moves")
}

test "the rules fit the screen" { expect text().lines().all(line => line.size < 80) }
