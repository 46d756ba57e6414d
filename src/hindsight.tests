import ./cards { Lean }

fn dealt(draws: [Lean?; 4]) -> Deal { Deal { heart: :tree, draws, nerves: [0; 4] } }

test "a hand of blanks or bad cards is hopeless" {
  draws = each<[Lean?; 4]>([none; 4], [:strong_chest; 4])
  expect advice(dealt(draws), each(Temper.all), Score {}, has_tempers: false)
    == "No monkey could have talked his way out with that hand.\n"
}

test "a strong hand earns most by making her pay for three questions" {
  expect pearls(best_ending(Crossing.new(dealt([:strong_tree; 4]), :haggler))) == 8
}

test "no way of playing a hand beats the best one" (
  deal: Deal,
  reading: Temper,
  picks: [[Bool; 4]; 5],
) {
  var crossing = Crossing.new(deal, reading)
  for wanted in picks {
    if crossing.turn is none { break }
    crossing.show(deal.hand().filter(card => {
      wanted[Int(card.topic)] and crossing.view.clue(card.topic) is :silent(_)
    }))

    crossing.move(crocodile.choose(crossing.view))
  }

  expect pearls(crossing) <= pearls(best_ending(Crossing.new(deal, reading)))
}

// The search tries every way of playing a hand, so this also takes the referee and the computer's
// crocodile through every crossing that a monkey can play.
test "every hand has a best ending, and its turns fit on a line" {
  set_time_limit(120s)
  draws: [Lean?; 5] = [none, :strong_tree, :mild_tree, :mild_chest, :strong_chest]
  (reading, pulse, branch) = (each(Temper.all), each(draws), each(draws))
  for gaze in draws {
    for parrot in draws {
      told = advice(dealt([pulse, branch, gaze, parrot]), reading, Score {}, has_tempers: false)
      expect told.starts_with("No monkey could have talked")
        or [5, 6, 7, 8].any(won => told.starts_with("That hand could have won {won} pearls"))
      expect told.lines().all(line => line.size < 80)
    }
  }
}
