// The secrets of one crossing.
import random { Rng }
import ./cards { Card, Lean, Place, Topic, pile_size }
import ./silence { chances }

pub type Nerve = Int where 0 <= it < chances

pub data Deal {
  heart: Place,
  // What he drew on each topic. A blank is none.
  draws: [Lean?; 4],
  // For each topic, a roll that settles when the computer's monkey would show its card.
  nerves: [Nerve; 4],
}

pub fn Deal.card_on(self, topic: Topic) -> Card? { Card { topic, lean: try @draws[Int(topic)] } }

pub fn Deal.holds(self, card: Card) -> Bool { @draws[Int(card.topic)] == card.lean }

pub fn Deal.cards_on(self, topics: [Topic]) -> List<Card> {
  // A monkey who names some topics gives away those cards and no others.
  claim every card: Card {
    result.has(card) == (topics.has(card.topic) and @draws[Int(card.topic)] == card.lean)
  }

  topics.filter_map(topic => @card_on(topic))
}

pub fn Deal.hand(self) -> List<Card> {
  claim every card: Card { result.has(card) == (@draws[Int(card.topic)] == card.lean) }

  @cards_on(Topic.all)
}

// The card at this depth in an unshuffled pile, which has its blanks at the bottom.
fn draw_at(topic: Topic, heart: Place, depth: Int) -> Lean? {
  var passed = 0
  for lean in Lean.all {
    passed += Card { topic, lean }.copies(heart)
    if depth < passed { return lean }
  }

  none
}

pub fn Deal.roll(edit rng: Rng) -> Deal {
  var deal = Deal { heart: Place.all[rng.below(2)], draws: [none; 4], nerves: [0; 4] }
  for at, topic in Topic.all {
    deal.draws[at] = draw_at(topic, deal.heart, rng.below(pile_size))
    deal.nerves[at] = rng.below(chances)
  }

  deal
}
