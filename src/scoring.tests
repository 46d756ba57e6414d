test "the computer's score comes from its own play of the same deal" {
  // He has only blanks. The computer asks twice and takes him to the den, and this player just
  // swims for the tree.
  var crossing = Crossing.new(Deal { heart: :tree, draws: [none; 4], nerves: [0; 4] }, :haggler)
  for _ in 0..2 {
    crossing.show([])
    crossing.move(:swim(:tree))
  }

  rival = self_play(crossing.deal, :haggler, :haggler)
  expect of_crossing(crossing, rival, :crocodile) == Score { player: 40, computer: -2 }
  expect of_crossing(crossing, rival, :monkey) == Score { player: 5, computer: 0 }
}

test "the verdict goes by the totals" {
  expect verdict(Score { player: 6, computer: 5 }) == "You beat the computer by 1 pearl.\n"
  expect verdict(Score { player: -2, computer: 38 }) == "The computer beats you by 40 pearls.\n"
  expect verdict(Score {}) == "You draw with the computer.\n"
}
