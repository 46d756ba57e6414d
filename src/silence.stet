// The stated model of silence: how often a monkey of each temper keeps a card to himself. The
// crocodile's odds assume the temper that she takes him for, and the computer's monkey plays by his
// own.
import ./cards { Lean }

pub type Temper = haggler | boaster | coward

// The hardest that he has been pressed on a topic. The cases go from least to most.
pub type Pressure =
  | unheard  // He hasn't had a turn yet.
  | calm     // He has had a turn.
  | afraid   // He has had a turn beside the den.
  | asked    // He has had a turn after a question on this topic.

pub fn Pressure.is_below(self, other: Pressure) -> Bool { Int(self) < Int(other) }

// Chances in the model are out of this many.
pub const chances = 10

pub type Chance = Int where 1 <= it <= chances

// The chance that a card is still hidden once he has been pressed this hard. It's never 0, so no
// silence is impossible, and the odds make sense whatever a human monkey does.
pub fn still_hidden(temper: Temper, lean: Lean, pressure: Pressure) -> Chance {
  (calm, afraid, asked) = habit(temper, lean)
  match pressure {
    :unheard => chances
    :calm => calm
    :afraid => afraid
    :asked => asked
  }
}

// The chances that a card is still hidden when he's calm, afraid and asked.
table habit(temper: Temper, lean: Lean) -> (Chance, Chance, Chance) {
  :haggler | :strong_tree  => (8, 6, 1)
  :haggler | :mild_tree    => (8, 7, 1)
  :haggler | :mild_chest   => (10, 10, 3)
  :haggler | :strong_chest => (10, 10, 9)
  :boaster | :strong_tree  => (3, 2, 1)
  :boaster | :mild_tree    => (3, 3, 1)
  :boaster | :mild_chest   => (10, 10, 3)
  :boaster | :strong_chest => (10, 10, 9)
  :coward  | :strong_tree  => (9, 1, 1)
  :coward  | :mild_tree    => (9, 2, 1)
  :coward  | :mild_chest   => (10, 10, 9)
  :coward  | :strong_chest => (10, 10, 10)
}

// Pressing harder never puts a card back in hiding.
claim every temper: Temper, lean: Lean, less: Pressure, more: Pressure {
  if less.is_below(more) {
    still_hidden(temper, lean, more) <= still_hidden(temper, lean, less)
  }
}
