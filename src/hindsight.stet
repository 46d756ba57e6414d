// The best that the monkey could have done with his hand. The computer's crocodile always answers
// a view in the same way, so each hand and reading make a puzzle with an exact solution.
import ./cards { Card, Topic }
import ./crocodile
import ./crossing { Crossing }
import ./deal { Deal }
import ./scoring { Score }
import ./silence { Temper }

// The most that a hand can win under a reading, and the topics to show on each turn to win it.
pub data Best { reading: Temper, pearls: Int, turns: List<List<Topic>> }

// Each choice of cards to show, beginning with silence.
fn choices(crossing: Crossing) -> List<List<Card>> {
  var all: List<List<Card>> = [[]]
  for card in crossing.deal.hand() {
    if crossing.view.clue(card.topic) is :silent(_) { all += all.map(shown => shown + [card]) }
  }

  all
}

fn pearls(ended: Crossing) -> Int { ended.score(:monkey) else panic("they've landed") }

// Plays out the crossing from the monkey's turn. Among equally good ways, he holds back longest.
fn best_ending(crossing: Crossing) -> Crossing {
  if crossing.turn is none { return crossing }

  endings = choices(crossing).map(shown => {
    var next = copy crossing
    {
      next.show(shown)
      next.move(crocodile.choose(next.view))
    } catch _ {
      panic("both players keep to the rules")
    }

    best_ending(next)
  })

  most = endings.map(ending => pearls(ending)).max()
  endings.first_where(ending => pearls(ending) == most) else panic("he can always stay silent")
}

pub fn search(deal: Deal, reading: Temper) -> Best {
  ended = best_ending(Crossing.new(deal, reading))
  turns = ended.steps.filter_map(step => {
    :show(shown) = step.action else return none
    shown.map(card => card.topic)
  })

  Best { reading, pearls: pearls(ended), turns }
}

// What he'd type on each turn.
fn script(best: Best) -> Text {
  lines = best.turns.map(topics => {
    if topics.is_empty() { Text("silent") } else { topics.map(topic => topic.name).join(" ") }
  })

  "  {lines.join(", ")}\n"
}

type Finding = hopeless | played_best | could_win_more

fn sentence(finding: Finding, best: Best, has_tempers: Bool) -> Text {
  temper = best.reading.name
  match (finding, has_tempers) {
    (:hopeless, false) => "No monkey could have talked his way out with that hand.\n"
    (:played_best, false) => "No monkey could have won more with that hand.\n"
    (:could_win_more, false) => "That hand could have won {best.pearls} pearls, with these turns:\n"
    (:hopeless, true) =>
      "Taken for a {temper}, no monkey could have talked his way out with that hand.\n"
    (:played_best, true) => "Taken for a {temper}, no monkey could have won more with that hand.\n"
    (:could_win_more, true) =>
      "Taken for a {temper}, you could have won {best.pearls} pearls, with these turns:\n"
  }
}

// Tells him how the crossing's `score` compares with the best.
pub fn advice(best: Best, score: Score, has_tempers: Bool) -> Text {
  var text = if best.pearls == 0 {
    sentence(:hopeless, best, has_tempers)
  } else if best.pearls == score.player {
    sentence(:played_best, best, has_tempers)
  } else {
    sentence(:could_win_more, best, has_tempers) + script(best)
  }

  // The search tries every way to play under this reading, so only another reading can beat it.
  if score.computer > best.pearls {
    text += "The computer won more because she read it differently in its own match.\n"
  }

  text
}
