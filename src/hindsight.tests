import ./cards { Lean }

fn dealt(draws: [Lean?; 4]) -> Deal { Deal { heart: :tree, draws, nerves: [0; 4] } }

test "a hand of blanks or bad cards is hopeless" {
  draws = each<[Lean?; 4]>([none; 4], [:strong_chest; 4])
  expect search(dealt(draws), each(Temper.all)).pearls == 0
}

test "a strong hand earns most by making her pay for three questions" {
  expect search(dealt([:strong_tree; 4]), :haggler).pearls == 8
}

test "no way of playing a hand beats the best one" (
  deal: Deal,
  reading: Temper,
  picks: [[Bool; 4]; 5],
) {
  var crossing = Crossing.new(deal, reading)
  for wanted in picks {
    if crossing.turn is none { break }
    crossing.show(deal.hand().filter(card => {
      wanted[Int(card.topic)] and crossing.view.clue(card.topic) is :silent(_)
    }))

    crossing.move(crocodile.choose(crossing.view))
  }

  expect pearls(crossing) <= search(deal, reading).pearls
}

// The search tries every way of playing a hand, so this also takes the referee and the computer's
// crocodile through every crossing that a monkey can play.
test "every hand has a best ending, and its turns fit on a line" {
  set_time_limit(120s)
  draws: [Lean?; 5] = [none, :strong_tree, :mild_tree, :mild_chest, :strong_chest]
  (reading, pulse, branch) = (each(Temper.all), each(draws), each(draws))
  for gaze in draws {
    for parrot in draws {
      best = search(dealt([pulse, branch, gaze, parrot]), reading)
      expect best.pearls is 0 | 5..=8
      expect script(best).lines().all(line => line.size < 80)
    }
  }
}

test "the advice has one sentence for a hopeless hand, for the best play, and for less" {
  reading = each(Temper.all)
  hopeless = Best { reading, pearls: 0, turns: [[], []] }
  good = Best { reading, pearls: each(5..9), turns: [[], [:pulse, :gaze], []] }
  (lost, won) = (Score { player: 0, computer: 0 }, Score { player: good.pearls, computer: 5 })
  turns = "{good.pearls} pearls, with these turns:\n  silent, pulse gaze, silent\n"

  expect advice(hopeless, lost, has_tempers: false)
    == "No monkey could have talked his way out with that hand.\n"
  expect advice(good, won, has_tempers: false) == "No monkey could have won more with that hand.\n"
  expect advice(good, lost, has_tempers: false) == "That hand could have won {turns}"

  taken = "Taken for a {reading.name},"
  expect advice(hopeless, lost, has_tempers: true)
    == "{taken} no monkey could have talked his way out with that hand.\n"
  expect advice(good, won, has_tempers: true)
    == "{taken} no monkey could have won more with that hand.\n"
  expect advice(good, lost, has_tempers: true) == "{taken} you could have won {turns}"
}

test "each of those sentences fits the screen" {
  best = Best { reading: each(Temper.all), pearls: 8, turns: [] }
  expect sentence(each(Finding.all), best, each(false, true)).trim_end().size < 80
}
