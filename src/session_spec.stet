// The terms that the session's claims are stated in. They're written apart from the code that they
// check, so that one slip can't change both.
part of session

spec fn Session.is_finished(self) -> Bool { @crossing.turn is none and @number == @length }

spec fn is_tallied(before: Session, after: Session) -> Bool {
  opaque
  (earlier, later) = (before.ledger, after.ledger)
  if before.is_ashore() or not after.is_ashore() { return later == earlier }

  // Nothing that the player does goes into the computer's own match.
  rival = scoring.self_play(before.crossing.deal, before.temper, earlier.rival_memory.reading)
  score = scoring.of_crossing(after.crossing, rival, after.role)
  later.total().player == earlier.total().player + score.player
    and later.total().computer == earlier.total().computer + score.computer
    and after.crossing.view.shore() is some(shore)
    and later.entries
      == earlier.entries + [
        Entry {
          number: before.number,
          heart: before.crossing.deal.heart,
          shore,
          reading: before.crossing.view.reading,
          total: later.total(),
        },
      ]
    and if before.temper_option is none {
      later.memory == earlier.memory and later.rival_memory == earlier.rival_memory
    } else {
      later.memory == earlier.memory.after(after.crossing.steps)
        and later.rival_memory == earlier.rival_memory.after(rival.steps)
    }
}

spec fn is_legal_turn(crossing: Crossing, command: Command?) -> Bool {
  match command {
    some(:show(topics)) => crossing.turn == :monkey and can_show(crossing, topics)
    some(:move(move)) => crossing.turn == :crocodile and crossing.view.refusal(move) is none
    else => false
  }
}

// Whether all that has happened is the player's turn, and the computer's answer unless they've
// landed. The computer's crocodile chooses hers from the view alone.
spec fn is_round(before: Crossing, temper: Temper, command: Command?, after: Crossing) -> Bool {
  if not before.steps.is_prefix_of(after.steps) { return false }

  match (command, after.steps[before.steps.size..]) {
    (some(:show(topics)), [turn, answer]) => turn.action is :show(shown)
      and shown == before.deal.cards_on(topics)
      and turn.view.shore() is none
      and answer.action == :move(crocodile.choose(turn.view))
    (some(:move(move)), [turn, answer]) => turn.action == :move(move)
      and answer.action is :show(shown)
      and shown == monkey.choose(before.deal, temper, turn.view)
    (some(:move(move)), [turn]) => turn.action == :move(move) and after.turn is none
    else => false
  }
}
