const unheard: Clue = :silent(:unheard)

test "the odds start even" { expect of_clues([unheard; 4]).percent() == 50 }

test "a shown card counts for its two frequencies" {
  // "No beat at his wrist" is 6 to 2, and "Polly saw him pack it" is 1 to 6.
  expect of_clues([:shown(:strong_tree), unheard, unheard, unheard]).percent() == 75
  expect of_clues([:shown(:strong_tree), unheard, unheard, :shown(:strong_chest)]).percent() == 33
}

test "silence on a question, worked by hand" {
  tree = 6 * 1 + 6 * 1 + 4 * 3 + 2 * 9 + 2 * 10
  chest = 2 * 1 + 4 * 1 + 5 * 3 + 7 * 9 + 2 * 10
  expect of_clue(:pulse, :silent(:asked)) == Odds { tree, chest }
  expect of_clue(:pulse, :silent(:asked)).factor() == "x0.60"
}

test "percentages round to the nearest" {
  expect Odds { tree: 2, chest: 1 }.percent() == 67
  expect Odds { tree: 1, chest: 2 }.percent() == 33
  expect Odds { tree: 1, chest: 7 }.percent() == 13
}
