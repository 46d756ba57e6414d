// The stated model of silence: how often a monkey keeps a card to himself. The crocodile's odds
// assume it, and the computer's monkey plays by it.
import ./cards { Lean }

// The hardest that he has been pressed on a topic. The cases go from least to most.
pub type Pressure =
  | unheard  // He hasn't had a turn yet.
  | calm     // He has had a turn.
  | afraid   // He has had a turn beside the den.
  | asked    // He has had a turn after a question on this topic.

pub fn Pressure.is_below(self, other: Pressure) -> Bool { Int(self) < Int(other) }

// Chances in the model are out of this many.
pub const chances = 10

pub type Chance = Int where 1 <= it <= chances

// The chance that a card is still hidden once he has been pressed this hard. It's never 0, so no
// silence is impossible, and the odds make sense whatever a human monkey does.
pub table still_hidden(lean: Lean, pressure: Pressure) -> Chance {
  _                          | :unheard         => 10
  :strong_tree or :mild_tree | :calm            => 8
  :strong_tree               | :afraid          => 6
  :mild_tree                 | :afraid          => 7
  :strong_tree or :mild_tree | :asked           => 1
  _                          | :calm or :afraid => 10
  :mild_chest                | :asked           => 3
  :strong_chest              | :asked           => 9
}

// Pressing harder never puts a card back in hiding.
claim every lean: Lean, less: Pressure, more: Pressure {
  if less.is_below(more) { still_hidden(lean, more) <= still_hidden(lean, less) }
}
