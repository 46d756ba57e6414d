// The best that the monkey could have done with his hand. The computer's crocodile always answers
// a view in the same way, so each hand and reading make a puzzle with an exact solution.
import ./cards { Card }
import ./crocodile
import ./crossing { Crossing }
import ./deal { Deal }
import ./scoring { Score }
import ./silence { Temper }

// Each choice of cards to show, beginning with silence.
fn choices(crossing: Crossing) -> List<List<Card>> {
  var all: List<List<Card>> = [[]]
  for card in crossing.deal.hand() {
    if crossing.view.clue(card.topic) is :silent(_) { all += all.map(shown => shown + [card]) }
  }

  all
}

fn pearls(ended: Crossing) -> Int { ended.score(:monkey) else panic("they've landed") }

// Plays out the crossing from the monkey's turn. Among equally good ways, he holds back longest.
fn best_ending(crossing: Crossing) -> Crossing {
  if crossing.turn is none { return crossing }

  endings = choices(crossing).map(shown => {
    var next = copy crossing
    {
      next.show(shown)
      next.move(crocodile.choose(next.view))
    } catch _ {
      panic("both players keep to the rules")
    }

    best_ending(next)
  })

  most = endings.map(ending => pearls(ending)).max()
  endings.first_where(ending => pearls(ending) == most) else panic("he can always stay silent")
}

// What he'd type on each turn.
fn script(ended: Crossing) -> List<Text> {
  ended.steps.filter_map(step => {
    :show(shown) = step.action else return none
    if shown.is_empty() { "silent" } else { shown.map(card => card.topic.name).join(" ") }
  })
}

pub fn advice(deal: Deal, reading: Temper, score: Score, has_tempers: Bool) -> Text {
  best = best_ending(Crossing.new(deal, reading))
  most = pearls(best)
  no_monkey: Text = if has_tempers { "Taken for a {reading.name}, no monkey" } else { "No monkey" }
  subject: Text = if has_tempers { "Taken for a {reading.name}, you" } else { "That hand" }
  var text: Text = if most == 0 {
    "{no_monkey} could have talked his way out with that hand.\n"
  } else if most == score.player {
    "{no_monkey} could have won more with that hand.\n"
  } else {
    "{subject} could have won {most} pearls, with these turns:\n  {script(best).join(", ")}\n"
  }

  // The search tries every way to play under this reading, so only another reading can beat it.
  if score.computer > most {
    text += "The computer won more because she read it differently in its own match.\n"
  }

  text
}
