// All that both players can see. This module knows nothing of the heart or the hand.
import ./cards { Card, Place, Topic }
import ./odds { Clue, Clues, Odds }
import ./silence { Pressure, Temper }

pub table Shore | stroke: Int | right_for: Place {
  den           | -1          | :chest
  tree          | 1           | :tree
}

// What the crocodile can do on her turn.
pub type Move = ask(Topic) | swim(Shore)

pub const strokes_to_shore = 2

// The most moves that she can make before dark.
pub const daylight = 5

// The stakes, in pearls.
pub const question_price = 1
pub const right_shore_prize = 40
pub const escape_prize = 5

// Strokes from midstream, counted toward the tree.
pub type Position = Int where -strokes_to_shore <= it <= strokes_to_shore

pub type MovesLeft = Int where 0 <= it <= daylight

pub type View {
  // The temper that she takes him for, all through the crossing. It needn't be his real one.
  pub readonly reading: Temper,
  pub readonly clues: Clues,
  pub readonly position: Position,
  pub readonly moves_left: MovesLeft,
  // The question that the monkey has yet to answer.
  pub readonly question: Topic?,
}
  // There's always time to reach a shore.
  claim strokes_to_shore - @position.abs() <= @moves_left

pub fn View.start(reading: Temper) -> View {
  View { reading, clues: [:silent(:unheard); 4], position: 0, moves_left: daylight, question: none }
}

pub fn View.clue(self, topic: Topic) -> Clue { @clues[Int(topic)] }

// The odds that she acts on.
pub fn View.odds(self) -> Odds {
  claim result.tree == odds.weight_of_every_hand(@reading, @clues, :tree)
  claim result.chest == odds.weight_of_every_hand(@reading, @clues, :chest)

  odds.of_clues(@reading, @clues)
}

pub fn View.strokes_to(self, shore: Shore) -> Int { strokes_to_shore - @position * shore.stroke }

// The shore that they've landed on.
pub fn View.shore(self) -> Shore? {
  if @strokes_to(:den) == 0 { :den } else if @strokes_to(:tree) == 0 { :tree } else { none }
}

pub type BadMove = ashore | already_shown | already_asked | too_late

pub fn View.refusal(self, move: Move) -> BadMove? {
  if @shore() is not none { return :ashore }

  match move {
    :ask(topic) => {
      if @clue(topic) is :shown(_) { return :already_shown }
      if @clue(topic) == :silent(:asked) { return :already_asked }
      if min(@strokes_to(:den), @strokes_to(:tree)) >= @moves_left { return :too_late }
    }
    :swim(shore) => {
      next = @position + shore.stroke
      if strokes_to_shore - next.abs() >= @moves_left { return :too_late }
    }
  }

  none
}

// She's never stranded: until they land, she can swim for one shore or the other.
claim every view: View {
  view.shore() is not none
    or view.refusal(:swim(:den)) is none
    or view.refusal(:swim(:tree)) is none
}

pub fn View.legal_moves(self) -> List<Move> {
  claim every move: Move { result.has(move) == (@refusal(move) is none) }

  moves = Shore.all.map(shore => Move.swim(shore)) + Topic.all.map(topic => Move.ask(topic))
  moves.filter(move => @refusal(move) is none)
}

pub fn View.after_move(self, move: Move) -> View {
  require @refusal(move) is none
  claim result.moves_left == @moves_left - 1
  claim result.clues == @clues and result.reading == @reading

  match move {
    :ask(topic) => View { ..self, moves_left: @moves_left - 1, question: topic }
    :swim(shore) => View { ..self, moves_left: @moves_left - 1, position: @position + shore.stroke }
  }
}

// The hardest that the monkey will have been pressed on this topic, once he has had his turn.
pub fn View.pressure(self, topic: Topic) -> Pressure {
  now: Pressure = if @question == topic { :asked } else if @position < 0 { :afraid } else { :calm }
  if @clue(topic) is :silent(earlier) and now.is_below(earlier) { earlier } else { now }
}

fn View.clue_after_showing(self, topic: Topic, shown: [Card]) -> Clue {
  if @clue(topic) is :shown(_) { return @clue(topic) }
  card = shown.first_where(card => card.topic == topic) else return :silent(@pressure(topic))
  :shown(card.lean)
}

// The view after a turn in which the monkey shows these cards, and is silent about the rest.
pub fn View.after_showing(self, shown: [Card]) -> View {
  clues = [
    @clue_after_showing(:pulse, shown),
    @clue_after_showing(:branch, shown),
    @clue_after_showing(:gaze, shown),
    @clue_after_showing(:parrot, shown),
  ]
  View { ..self, clues, question: none }
}
