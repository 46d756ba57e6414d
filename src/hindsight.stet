// The best that the monkey could have done with his hand. The computer's crocodile always answers
// a view in the same way, so each hand and reading make a puzzle with an exact solution.
import ./cards { Card }
import ./crocodile
import ./crossing { Crossing }
import ./deal { Deal }
import ./silence { Temper }

// Each choice of cards to show, beginning with silence.
fn choices(crossing: Crossing) -> List<List<Card>> {
  var all: List<List<Card>> = [[]]
  for card in crossing.deal.hand() {
    if crossing.view.clue(card.topic) is :silent(_) { all += all.map(shown => shown + [card]) }
  }

  all
}

fn pearls(ended: Crossing) -> Int { ended.score(:monkey) else panic("they've landed") }

// Plays out the crossing from the monkey's turn. Among equally good ways, he holds back longest.
fn best_ending(crossing: Crossing) -> Crossing {
  if crossing.turn is none { return crossing }

  endings = choices(crossing).map(shown => {
    var next = copy crossing
    {
      next.show(shown)
      next.move(crocodile.choose(next.view))
    } catch _ {
      panic("both players keep to the rules")
    }

    best_ending(next)
  })

  most = endings.map(ending => pearls(ending)).max()
  endings.first_where(ending => pearls(ending) == most) else panic("he can always stay silent")
}

// What he'd type on each turn.
fn script(ended: Crossing) -> List<Text> {
  ended.steps.filter_map(step => {
    :show(shown) = step.action else return none
    if shown.is_empty() { "silent" } else { shown.map(card => card.topic.name).join(" ") }
  })
}

pub fn advice(deal: Deal, reading: Temper, won: Int) -> Text {
  best = best_ending(Crossing.new(deal, reading))
  if pearls(best) == 0 {
    return "No monkey could have talked his way out with that hand.\n"
  }

  if pearls(best) == won { return "No monkey could have won more with that hand.\n" }
  "That hand could have won {pearls(best)} pearls, with these turns:\n  {script(best).join(", ")}\n"
}
