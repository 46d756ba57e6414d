// The computer's monkey, who plays by the published model of silence.
import ./cards { Card, Lean }
import ./deal { Deal, Nerve }
import ./river { View }
import ./silence { Pressure, still_hidden }

// One roll serves for the whole crossing, so the chance that a card is hidden depends only on the
// hardest that he's been pressed, and not on how many turns he has had.
fn blurts(lean: Lean, nerve: Nerve, pressure: Pressure) -> Bool {
  nerve >= still_hidden(lean, pressure)
}

pub fn choose(deal: Deal, view: View) -> List<Card> {
  // The referee never refuses him.
  claim result.all(card => deal.holds(card) and view.clue(card.topic) is :silent(_))

  deal.hand().filter(card => {
    view.clue(card.topic) is :silent(_)
      and blurts(card.lean, deal.nerves[Int(card.topic)], view.pressure(card.topic))
  })
}
