// Bayes' rule, in whole numbers, so that nothing is rounded until it's printed. A `reading`
// is the temper that she takes him for, which sets what his silence is worth.
part odds_proof

import ./cards { Card, Lean, Place, Topic, pile_size }
import ./silence { Pressure, Temper, chances, still_hidden }

// All that's public about one topic.
pub type Clue = shown(Lean) | silent(Pressure)

// One clue for each topic, in the order of `Topic.all`.
pub type Clues = [Clue; 4]

// The weight of the evidence for each place. Only their ratio has a meaning.
pub data Odds { tree: Int, chest: Int }

pub fn Odds.on(self, place: Place) -> Int {
  if place is :tree { @tree } else { @chest }
}

// How many ways there are to get this clue, if the heart is in that place. A shown card counts its
// copies, since when he shows a card has nothing to do with the heart. A silence counts the pairs
// of a draw and a chance that leave him with nothing shown.
fn ways(reading: Temper, topic: Topic, clue: Clue, place: Place) -> Int {
  claim result == draws.sum(draw => explains(reading, topic, draw, clue, place))
  claim 1 <= result <= pile_size * chances

  match clue {
    :shown(lean) => Card { topic, lean }.copies(place)
    :silent(pressure) => topic.blanks(place) * chances + Lean.all.sum(
      lean => Card { topic, lean }.copies(place) * still_hidden(reading, lean, pressure)
    )
  }
}

// What one clue says by itself.
pub fn of_clue(reading: Temper, topic: Topic, clue: Clue) -> Odds {
  Odds { tree: ways(reading, topic, clue, :tree), chest: ways(reading, topic, clue, :chest) }
}

// Each topic is drawn apart from the others, so their ways multiply.
fn all_ways(reading: Temper, clues: Clues, place: Place) -> Int {
  claim result == weight_of_every_hand(reading, clues, place) by {
    topics_multiply(reading, clues, place)
  }

  ways(reading, :pulse, clues[0], place) * ways(reading, :branch, clues[1], place)
    * ways(reading, :gaze, clues[2], place) * ways(reading, :parrot, clues[3], place)
}

// The heart is as likely to be in either place, so only the clues tip the odds.
pub fn of_clues(reading: Temper, clues: Clues) -> Odds {
  claim result.tree == weight_of_every_hand(reading, clues, :tree)
  claim result.chest == weight_of_every_hand(reading, clues, :chest)

  // No way of playing makes her certain, or leaves her without odds.
  claim result.tree >= 1 and result.chest >= 1

  Odds { tree: all_ways(reading, clues, :tree), chest: all_ways(reading, clues, :chest) }
}

// The chance that the heart is in the tree, to the nearest percent.
pub fn Odds.percent(self) -> Int {
  claim if @tree >= 1 and @chest >= 1 {
    (2 * result - 1) * (@tree + @chest) <= 200 * @tree < (2 * result + 1) * (@tree + @chest)
  }

  total = @tree + @chest
  (200 * @tree + total) / (2 * total)
}

// What these odds multiply the tree's side by, as in "x1.50".
pub fn Odds.factor(self) -> Text { "x{(F64(@tree) / F64(@chest)).to_fixed(2)}" }

const draws: [Lean?; 5] = [none, :strong_tree, :mild_tree, :mild_chest, :strong_chest]

// How well one draw explains a clue: how often it's drawn, times how often it then gives the clue.
spec fn explains(reading: Temper, topic: Topic, draw: Lean?, clue: Clue, place: Place) -> Int {
  match (draw, clue) {
    (none, :shown(_)) => 0
    (none, :silent(_)) => topic.blanks(place) * chances
    (some(lean), :shown(seen)) => if lean == seen { Card { topic, lean }.copies(place) } else { 0 }
    (some(lean), :silent(pressure)) =>
      Card { topic, lean }.copies(place) * still_hidden(reading, lean, pressure)
  }
}

// Bayes' rule the long way: adds up how well each of the 625 hands explains all of the clues.
pub spec fn weight_of_every_hand(reading: Temper, clues: Clues, place: Place) -> Int {
  weight_of_hands_from(reading, 0, 1, clues, place)
}

// Tries each draw on each topic from `at` on. The draws before it explain their clues by `so_far`.
spec fn weight_of_hands_from(
  reading: Temper,
  at: Int,
  so_far: Int,
  clues: Clues,
  place: Place,
) -> Int {
  decreases 4 - at

  if not 0 <= at < 4 { return so_far }
  draws.sum(draw => {
    weight_of_hands_from(
      reading,
      at + 1,
      so_far * explains(reading, Topic.all[at], draw, clues[at], place),
      clues,
      place,
    )
  })
}

spec fn favors_tree_less(a: Odds, b: Odds) -> Bool { a.tree * b.chest < b.tree * a.chest }

// Before he has had a turn, silence means nothing.
claim every reading: Temper, topic: Topic {
  of_clue(reading, topic, :silent(:unheard)).tree
    == of_clue(reading, topic, :silent(:unheard)).chest
}

// After that it counts against him, and the harder he was pressed, the more it does.
claim every reading: Temper, topic: Topic, less: Pressure, more: Pressure {
  if less.is_below(more) {
    favors_tree_less(of_clue(reading, topic, :silent(more)), of_clue(reading, topic, :silent(less)))
  }
}

// The dilemma of the game: once he's asked, owning up to a mild card beats silence on some topics,
// and not on others.
claim every reading: Temper, topic: Topic {
  favors_tree_less(
    of_clue(reading, topic, :silent(:asked)),
    of_clue(reading, topic, :shown(:mild_chest)),
  ) == (topic != :branch)
}
