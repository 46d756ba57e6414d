// The two roles win pearls at different rates, so a player is measured against the computer in the
// same role, with the same deals.
import ./crocodile
import ./crossing { Crossing, Role, Step }
import ./deal { Deal }
import ./monkey
import ./river { View }
import ./silence { Temper }

pub data Score { player: Int = 0, computer: Int = 0 }

pub fn Score.plus(self, other: Score) -> Score {
  Score { player: @player + other.player, computer: @computer + other.computer }
}

pub fn Score.minus(self, other: Score) -> Score {
  Score { player: @player - other.player, computer: @computer - other.computer }
}

pub fn self_play(deal: Deal, temper: Temper, reading: Temper) -> Crossing {
  // The computer's own crossing always ends, and on a shore.
  claim terminates
  claim result.deal == deal and result.view.shore() is not none
  claim result.view.reading == reading

  // It plays both roles just as it does against a player, so its crocodile can't peek at the deal
  // or the temper.
  claim every at, step in result.steps {
    is_computers_turn(deal, temper, view_after(reading, result.steps[..at]), step)
  }

  var crossing = Crossing.new(deal, reading)
  while crossing.turn is some(role) {
    decreases 2 * crossing.view.moves_left + if crossing.turn == :monkey { 1 } else { 0 }
    invariant crossing.view == view_after(reading, crossing.steps)

    {
      match role {
        :monkey => crossing.show(monkey.choose(deal, temper, crossing.view))
        :crocodile => crossing.move(crocodile.choose(crossing.view))
      }
    } catch _ {
      panic("the computer keeps to the rules")
    }
  }

  crossing
}

// `rival` is the computer's own play of the same deal.
pub fn of_crossing(crossing: Crossing, rival: Crossing, role: Role) -> Score {
  require crossing.turn is none and rival.turn is none

  // The score to beat is the computer's own, in the same role.
  claim crossing.score(role) == result.player
  claim rival.score(role) == result.computer

  Score {
    player: crossing.score(role) else panic("they've landed"),
    computer: rival.score(role) else panic("self-play ends ashore"),
  }
}

pub fn report(latest: Score, total: Score) -> Text {
  "Pearls: you {latest.player}, the computer in your place {latest.computer}."
    + " In all: {total.player} to {total.computer}.\n"
}

pub fn verdict(total: Score) -> Text {
  lead = total.player - total.computer
  margin = lead.abs().with_noun("pearl", "pearls")
  if lead > 0 { return "You beat the computer by {margin}.\n" }
  if lead < 0 { return "The computer beats you by {margin}.\n" }
  "You draw with the computer.\n"
}

spec fn view_after(reading: Temper, steps: [Step]) -> View {
  if steps.last() is some(step) { step.view } else { View.start(reading) }
}

spec fn is_computers_turn(deal: Deal, temper: Temper, before: View, step: Step) -> Bool {
  match step.action {
    :show(shown) => shown == monkey.choose(deal, temper, before)
    :move(move) => before.shore() is none and move == crocodile.choose(before)
  }
}
