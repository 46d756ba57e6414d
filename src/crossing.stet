// The referee of one crossing. It alone holds both the secrets and the view.
import ./cards { Card, Topic }
import ./deal { Deal }
import ./river {
  Move, View, daylight, escape_prize, question_price, right_shore_prize, strokes_to_shore,
}
import ./silence { Pressure, Temper }

pub type Role = monkey | crocodile

// A turn in which the monkey stays silent shows no cards.
pub type Action = show(List<Card>) | move(Move)

// An action, and the view that it led to.
pub data Step { action: Action, view: View }

pub type Crossing {
  pub readonly deal: Deal,
  pub readonly view: View,
  // Whose turn it is, or none once they're ashore.
  pub readonly turn: Role?,
  pub readonly pearls_paid: Int,
  pub readonly steps: List<Step>,
}
  // No card on the table is forged.
  claim every topic: Topic {
    if @view.clue(topic) is :shown(lean) { @deal.card_on(topic) == Card { topic, lean } }
  }
  // A crossing is over just when they're ashore.
  claim (@turn is none) == (@view.shore() is not none)
  claim (@turn is none) == (@view.position.abs() == strokes_to_shore)
  claim 0 <= @pearls_paid <= (daylight - @view.moves_left) * question_price
  // She has paid once for each question, and never twice about one topic.
  claim @pearls_paid == question_price * @steps.count(step => step.action is :move(:ask(_)))
  claim every topic: Topic {
    times_asked(@steps, topic) <= if is_open(@view, topic) { 0 } else { 1 }
  }
  claim every topic: Topic {
    is_open(@view, topic) == (times_asked(@steps, topic) == 0 and not was_shown(@steps, topic))
  }
  // Only her moves use up daylight.
  claim @view.moves_left == daylight - @steps.count(step => step.action is :move(_))
  // A silence is counted at the hardest that he has been pressed on its topic.
  claim every topic: Topic {
    if @view.clue(topic) is :silent(pressure) { pressure == hardest_pressed(@steps, topic) }
  }
  // The view has them where her strokes have brought them, with the question that she just asked.
  claim @view.position == strokes_toward_tree(@steps)
  claim every topic: Topic {
    (@view.question == topic) == ends_with_question(@steps, topic)
  }
  claim if @turn == :crocodile { @view.question is none }

pub type BadShow = not_held | already_shown
pub type OutOfTurn {}

pub fn Crossing.new(deal: Deal, reading: Temper) -> Crossing {
  // Every crossing looks the same at the start, but for her reading.
  claim result.view == View.start(reading) and result.pearls_paid == 0
  claim result.deal == deal and result.turn == :monkey and result.steps.is_empty()

  Crossing { deal, view: View.start(reading), turn: :monkey, pearls_paid: 0, steps: [] }
}

// The first of these topics on which the monkey can't show a card, and why.
pub fn Crossing.refusal_to_show(self, topics: [Topic]) -> (Topic, BadShow)? {
  claim (result is none) == can_show(self, topics)

  for topic in topics {
    if @deal.card_on(topic) is none { return (topic, :not_held) }
    if @view.clue(topic) is :shown(_) { return (topic, :already_shown) }
  }

  none
}

// The monkey's turn.
pub fn Crossing.show(edit self, shown: [Card]) {
  // He may show any cards that he holds and hasn't shown, and no others.
  claim succeeds
    == (old @turn == :monkey and shown.all(card => {
      @deal.holds(card) and (old @view).clue(card.topic) is :silent(_)
    }))

  // He may always stay silent.
  claim if old @turn == :monkey and shown.is_empty() { succeeds }

  // What she sees next depends on the cards that he chose, and not on the deal.
  claim if succeeds {
    @view == (old @view).after_showing(shown) and @turn == :crocodile
  }

  // The cards that he chose go on the table, and the ones that he didn't stay off it.
  claim if succeeds {
    every card in shown { @view.clue(card.topic) == :shown(card.lean) }
  }

  claim every topic: Topic {
    if (old @view).clue(topic) is :silent(_) and shown.all(card => card.topic != topic) {
      @view.clue(topic) is :silent(_)
    }
  }

  // A card that's shown stays shown.
  claim every topic: Topic {
    if (old @view).clue(topic) is :shown(_) { @view.clue(topic) == (old @view).clue(topic) }
  }

  claim if succeeds {
    @steps == old @steps + [Step { action: :show(copy shown), view: @view }]
  }

  claim @deal == old @deal and @pearls_paid == old @pearls_paid
  claim @view.moves_left == old @view.moves_left and @view.reading == old @view.reading
  claim if fails { identical(self, old self) }

  if @turn != :monkey { fail OutOfTurn {} }
  if not shown.all(card => @deal.holds(card)) { fail BadShow.not_held }
  if shown.any(card => @view.clue(card.topic) is :shown(_)) { fail BadShow.already_shown }

  @view = @view.after_showing(shown)
  @turn = :crocodile
  @steps.push(Step { action: :show(copy shown), view: @view })
}

// The crocodile's turn.
pub fn Crossing.move(edit self, move: Move) {
  // Neither a refusal nor a move tells her anything about the deal.
  claim succeeds == (old @turn == :crocodile and (old @view).refusal(move) is none)
  claim if succeeds { @view == (old @view).after_move(move) }
  claim if succeeds {
    @steps == old @steps + [Step { action: :move(move), view: @view }]
  }

  // She may make any move that leaves her time to land, unless it's a question that's been settled.
  claim succeeds == (old @turn == :crocodile and is_fair(old @steps, move))

  // He has a turn after each of her moves until they land.
  claim if succeeds { @turn != :crocodile }

  // She never pays to ask about a card that she has seen.
  claim if succeeds and move is :ask(topic) { @view.clue(topic) is :silent(_) }

  // She pays for a question, and for nothing else.
  claim @pearls_paid
    == old @pearls_paid + if succeeds and move is :ask(_) { question_price } else { 0 }
  claim @deal == old @deal and @view.reading == old @view.reading
  claim if fails { identical(self, old self) }

  if @turn != :crocodile { fail OutOfTurn {} }
  if @view.refusal(move) is some(reason) { fail reason }

  @view = @view.after_move(move)
  if move is :ask(_) { @pearls_paid += question_price }
  @turn = if @view.shore() is none { :monkey } else { none }
  @steps.push(Step { action: :move(move), view: @view })
}

// The pearls that a player has won, once they're ashore.
pub fn Crossing.score(self, role: Role) -> Int? {
  claim (result is none) == (@turn is not none)

  // He wins by reaching the tree, and she wins by choosing the shore that goes with the heart.
  claim if result is some(pearls) {
    at_tree = strokes_toward_tree(@steps) > 0
    match role {
      :monkey => pearls == if at_tree { escape_prize + @pearls_paid } else { 0 }
      :crocodile => pearls + @pearls_paid
        == if at_tree == (@deal.heart is :tree) { right_shore_prize } else { 0 }
    }
  }

  shore = try @view.shore()
  match role {
    :monkey => if shore == :tree { escape_prize + @pearls_paid } else { 0 }
    :crocodile =>
      (if shore.right_for == @deal.heart { right_shore_prize } else { 0 }) - @pearls_paid
  }
}

pub spec fn can_show(crossing: Crossing, topics: [Topic]) -> Bool {
  every topic in topics {
    crossing.deal.card_on(topic) is not none and crossing.view.clue(topic) is :silent(_)
  }
}

// The model of silence as it's published, worked out from what the players did and not from the
// views.
spec fn hardest_pressed(steps: [Step], topic: Topic) -> Pressure {
  if any at, step in steps {
    step.action is :show(_) and ends_with_question(steps[..at], topic)
  } {
    return :asked
  }

  if any at, step in steps {
    step.action is :show(_) and strokes_toward_tree(steps[..at]) < 0
  } {
    return :afraid
  }

  if any step in steps { step.action is :show(_) } { :calm } else { :unheard }
}

spec fn ends_with_question(steps: [Step], topic: Topic) -> Bool {
  steps.last() is some(step) and step.action == :move(:ask(topic))
}

spec fn strokes_toward_tree(steps: [Step]) -> Int {
  steps.count(step => step.action == :move(:swim(:tree)))
    - steps.count(step => step.action == :move(:swim(:den)))
}

spec fn times_asked(steps: [Step], topic: Topic) -> Int {
  steps.count(step => step.action == :move(:ask(topic)))
}

spec fn was_shown(steps: [Step], topic: Topic) -> Bool {
  opaque
  any step in steps {
    step.action is :show(shown) and shown.any(card => card.topic == topic)
  }
}

// The published rules for her move, worked out from what the players did.
spec fn is_fair(steps: [Step], move: Move) -> Bool {
  opaque
  moves_after = daylight - steps.count(step => step.action is :move(_)) - 1
  position = strokes_toward_tree(steps)
  match move {
    :swim(:tree) => strokes_to_shore - (position + 1).abs() <= moves_after
    :swim(:den) => strokes_to_shore - (position - 1).abs() <= moves_after
    :ask(topic) => strokes_to_shore - position.abs() <= moves_after
      and times_asked(steps, topic) == 0
      and not was_shown(steps, topic)
  }
}

// Whether a question on this topic could still tell her anything.
spec fn is_open(view: View, topic: Topic) -> Bool {
  view.question != topic and view.clue(topic) is :silent(:unheard | :calm | :afraid)
}
