// The computer's monkey, who plays by the published table for his temper.
import ./cards { Card, Lean }
import ./deal { Deal, Nerve }
import ./river { View }
import ./silence { Pressure, Temper, chances, still_hidden }

// One roll serves for the whole crossing, so the chance that a card is hidden depends only on the
// hardest that he's been pressed, and not on how many turns he has had.
fn blurts(temper: Temper, lean: Lean, nerve: Nerve, pressure: Pressure) -> Bool {
  nerve >= still_hidden(temper, lean, pressure)
}

// Of the nerves that he can roll, just the published number keep a card hidden.
claim every temper: Temper, lean: Lean, pressure: Pressure {
  range_list(0, chances).count(nerve => not blurts(temper, lean, nerve, pressure))
    == still_hidden(temper, lean, pressure)
}

// A nerve that gives way under some pressure gives way under more. Otherwise the turns on the way
// to a pressure would bring out more cards than its published rate allows.
claim every temper: Temper, lean: Lean, nerve: Nerve, less: Pressure, more: Pressure {
  if less.is_below(more) and blurts(temper, lean, nerve, less) { blurts(temper, lean, nerve, more) }
}

pub fn choose(deal: Deal, temper: Temper, view: View) -> List<Card> {
  // The referee never refuses him.
  claim result.all(card => deal.holds(card) and view.clue(card.topic) is :silent(_))

  // He shows every card that his nerve can't hold back, and no other.
  claim every card: Card {
    result.has(card)
      == (deal.holds(card)
        and view.clue(card.topic) is :silent(_)
        and blurts(temper, card.lean, deal.nerves[Int(card.topic)], view.pressure(card.topic)))
  }

  // Each comes once, in the order of the topics, so how he lays them out tells her nothing.
  claim every at in 1..result.size { Int(result[at - 1].topic) < Int(result[at].topic) }

  deal.hand().filter(card => {
    view.clue(card.topic) is :silent(_)
      and blurts(temper, card.lean, deal.nerves[Int(card.topic)], view.pressure(card.topic))
  })
}

// He has no tell: with the same hand and nerves, he plays the same wherever his heart is.
pub proof fn heart_is_ignored(deal: Deal, temper: Temper, view: View) {
  claim choose(Deal { ..deal, heart: :tree }, temper, view)
    == choose(Deal { ..deal, heart: :chest }, temper, view)
}
