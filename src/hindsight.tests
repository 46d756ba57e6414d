import ./cards { Lean }

fn dealt(draws: [Lean?; 4]) -> Deal { Deal { heart: :tree, draws, nerves: [0; 4] } }

test "a hand of blanks or bad cards is hopeless" {
  draws = each<[Lean?; 4]>([none; 4], [:strong_chest; 4])
  expect advice(dealt(draws), 0) == "No monkey could have talked his way out with that hand.\n"
}

test "a strong hand earns most by making her pay for three questions" {
  expect pearls(best_ending(Crossing.new(dealt([:strong_tree; 4])))) == 8
}

test "no way of playing a hand beats the best one" (deal: Deal, picks: [[Bool; 4]; 5]) {
  var crossing = Crossing.new(deal)
  for wanted in picks {
    if crossing.turn is none { break }
    crossing.show(deal.hand().filter(card => {
      wanted[Int(card.topic)] and crossing.view.clue(card.topic) is :silent(_)
    }))

    crossing.move(crocodile.choose(crossing.view))
  }

  expect pearls(crossing) <= pearls(best_ending(Crossing.new(deal)))
}
