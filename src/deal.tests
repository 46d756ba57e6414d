import random
import ./statistics { are_independent, is_plausible }

test "each pile holds just the published number of each card" {
  card = Card { topic: each(Topic.all), lean: each(Lean.all) }
  heart = each(Place.all)
  pile = List.filled_by(pile_size, depth => draw_at(card.topic, heart, depth))
  expect pile.count(draw => draw == card.lean) == card.copies(heart)
}

fn many_deals() -> List<Deal> {
  var rng = random.new(1)
  List.filled_by(40_000, _ => Deal.roll(edit rng))
}

test "the heart is rolled evenly" {
  deals = many_deals()
  expect is_plausible(deals.count(deal => deal.heart == :tree), deals.size, 0.5)
}

test "cards are drawn at the published rates for the heart's place" {
  heart = each(Place.all)
  deals = many_deals().filter(deal => deal.heart == heart)
  for topic in Topic.all {
    for lean in Lean.all {
      card = Card { topic, lean }
      held = deals.count(deal => deal.holds(card))
      expect is_plausible(held, deals.size, F64(card.copies(heart)) / 20.0)
    }
  }
}

test "nerves are rolled evenly" {
  deals = many_deals()
  for at in 0..4 {
    for nerve in 0..10 {
      expect is_plausible(deals.count(deal => deal.nerves[at] == nerve), deals.size, 0.1)
    }
  }
}

// Her odds multiply the topics together, and take a silence to hang only on the card.
test "once the heart is placed, no draw or nerve says anything about another" {
  heart = each(Place.all)
  rolls = many_deals().filter(deal => deal.heart == heart).map(deal => {
    deal.draws.map(draw => draw.map(lean => Int(lean)) else 4)
      + deal.nerves.map(nerve => Int(nerve))
  })

  for second in 0..8 {
    for first in 0..second {
      expect are_independent(rolls.map(roll => (roll[first], roll[second])))
    }
  }
}

test "a blank isn't a card in his hand" {
  deal = Deal { heart: :tree, draws: [none, :mild_chest, none, none], nerves: [0; 4] }
  expect deal.hand() == [Card { topic: :branch, lean: :mild_chest }]
}
