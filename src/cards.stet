// The two decks of evidence. For each topic, the monkey draws one card or a blank from the deck
// that goes with his heart's place.

// Where the heart is.
pub type Place = tree | chest

pub type Topic = pulse | branch | gaze | parrot

// Which place a card points to, and how firmly.
pub table Lean | text: Str {
  strong_tree  | "strong tree"
  mild_tree    | "mild tree"
  mild_chest   | "mild chest"
  strong_chest | "strong chest"
}

pub data Card { topic: Topic, lean: Lean }

// The number of cards and blanks that each deck has on one topic.
pub const pile_size = 20

pub type Copies = Int where 1 <= it <= pile_size

// Each card's copies in the tree deck, its copies in the chest deck, and what it shows.
table printing(topic: Topic, lean: Lean) -> (Copies, Copies, Str) {
  :pulse  | :strong_tree  => (6, 2, "No beat at his wrist")
  :pulse  | :mild_tree    => (6, 4, "A faint, slow pulse")
  :pulse  | :mild_chest   => (4, 5, "A quick pulse")
  :pulse  | :strong_chest => (2, 7, "A hammering under his ribs")
  :branch | :strong_tree  => (6, 1, "A red bundle on a high bough")
  :branch | :mild_tree    => (3, 2, "A frayed string on a twig")
  :branch | :mild_chest   => (2, 3, "An empty hook in the leaves")
  :branch | :strong_chest => (1, 6, "Cobwebs over his hiding place")
  :gaze   | :strong_tree  => (4, 1, "Eyes fixed on the treetop")
  :gaze   | :mild_tree    => (8, 6, "A wistful look behind him")
  :gaze   | :mild_chest   => (6, 7, "A nervous look at her teeth")
  :gaze   | :strong_chest => (1, 5, "A peek down at his own chest")
  :parrot | :strong_tree  => (8, 3, "Polly saw him hang it up")
  :parrot | :mild_tree    => (4, 3, "Polly hears that monkeys do")
  :parrot | :mild_chest   => (3, 4, "Polly has her doubts")
  :parrot | :strong_chest => (1, 6, "Polly saw him pack it")
}

pub fn Card.text(self) -> Text { printing(@topic, @lean).2 }

// The number of copies of this card in the deck for that place.
pub fn Card.copies(self, place: Place) -> Copies {
  (in_tree, in_chest, _) = printing(@topic, @lean)
  if place is :tree { in_tree } else { in_chest }
}

// The number of blanks that fill up the topic's pile. A blank can't be shown.
pub fn Topic.blanks(self, place: Place) -> Copies {
  pile_size - Lean.all.sum(lean => Card { topic: self, lean }.copies(place))
}

// Evidence tends to reflect the truth: a card is commoner when the heart is where it points.
claim every card: Card {
  if card.lean is :strong_tree | :mild_tree {
    card.copies(:tree) > card.copies(:chest)
  } else {
    card.copies(:tree) < card.copies(:chest)
  }
}

// Drawing a blank says nothing about the heart.
claim every topic: Topic { topic.blanks(:tree) == topic.blanks(:chest) }
