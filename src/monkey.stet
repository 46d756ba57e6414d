// The computer's monkey, who plays by the published model of silence.
import ./cards { Card, Lean }
import ./deal { Deal, Nerve }
import ./river { View }
import ./silence { Pressure, chances, still_hidden }

// One roll serves for the whole crossing, so the chance that a card is hidden depends only on the
// hardest that he's been pressed, and not on how many turns he has had.
fn blurts(lean: Lean, nerve: Nerve, pressure: Pressure) -> Bool {
  nerve >= still_hidden(lean, pressure)
}

// Of the nerves that he can roll, just the published number keep a card hidden.
claim every lean: Lean, pressure: Pressure {
  range_list(0, chances).count(nerve => not blurts(lean, nerve, pressure))
    == still_hidden(lean, pressure)
}

// A nerve that gives way under some pressure gives way under more. Otherwise the turns on the way
// to a pressure would bring out more cards than its published rate allows.
claim every lean: Lean, nerve: Nerve, less: Pressure, more: Pressure {
  if less.is_below(more) and blurts(lean, nerve, less) { blurts(lean, nerve, more) }
}

pub fn choose(deal: Deal, view: View) -> List<Card> {
  // The referee never refuses him.
  claim result.all(card => deal.holds(card) and view.clue(card.topic) is :silent(_))

  // He shows every card that his nerve can't hold back, and no other.
  claim every card: Card {
    result.has(card)
      == (deal.holds(card)
        and view.clue(card.topic) is :silent(_)
        and blurts(card.lean, deal.nerves[Int(card.topic)], view.pressure(card.topic)))
  }

  // Each comes once, in the order of the topics, so how he lays them out tells her nothing.
  claim every at in 1..result.size { Int(result[at - 1].topic) < Int(result[at].topic) }

  deal.hand().filter(card => {
    view.clue(card.topic) is :silent(_)
      and blurts(card.lean, deal.nerves[Int(card.topic)], view.pressure(card.topic))
  })
}

// He has no tell: with the same hand and nerves, he plays the same wherever his heart is.
pub proof fn heart_is_ignored(deal: Deal, view: View) {
  claim choose(Deal { ..deal, heart: :tree }, view) == choose(Deal { ..deal, heart: :chest }, view)
}
