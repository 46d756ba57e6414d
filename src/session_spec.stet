// The terms that the session's claims are stated in. They're written apart from the code that they
// check, so that one slip can't change both.
part of session

spec fn Session.is_finished(self) -> Bool { @crossing.turn is none and @number == @length }

spec fn is_tallied(before: Session, after: Session) -> Bool {
  opaque
  remembers_the_same = after.memory == before.memory and after.rival_memory == before.rival_memory
  if before.is_ashore() or not after.is_ashore() {
    return after.total == before.total
      and after.finished_rows == before.finished_rows
      and remembers_the_same
  }

  // Nothing that the player does goes into the computer's own match.
  rival = scoring.self_play(before.crossing.deal, before.temper, before.rival_memory.reading)
  score = scoring.of_crossing(after.crossing, rival, after.role)
  after.total.player == before.total.player + score.player
    and after.total.computer == before.total.computer + score.computer
    and after.finished_rows
      == before.finished_rows + [
        Row {
          number: before.number,
          heart: before.crossing.deal.heart,
          shore: after.crossing.view.shore(),
          player: score.player,
          computer: score.computer,
          reading: before.crossing.view.reading,
        },
      ]
    and if before.option is none {
      remembers_the_same
    } else {
      after.memory == before.memory.after(after.crossing.steps)
        and after.rival_memory == before.rival_memory.after(rival.steps)
    }
}

spec fn is_legal_turn(crossing: Crossing, command: Command?) -> Bool {
  match command {
    some(:show(topics)) => crossing.turn == :monkey and can_show(crossing, topics)
    some(:move(move)) => crossing.turn == :crocodile and crossing.view.refusal(move) is none
    else => false
  }
}

// Whether all that has happened is the player's turn, and the computer's answer unless they've
// landed. The computer's crocodile chooses hers from the view alone.
spec fn is_round(before: Crossing, temper: Temper, command: Command?, after: Crossing) -> Bool {
  if not before.steps.is_prefix_of(after.steps) { return false }

  match (command, after.steps[before.steps.size..]) {
    (some(:show(topics)), [turn, answer]) => turn.action is :show(shown)
      and shown == before.deal.cards_on(topics)
      and turn.view.shore() is none
      and answer.action == :move(crocodile.choose(turn.view))
    (some(:move(move)), [turn, answer]) => turn.action == :move(move)
      and answer.action is :show(shown)
      and shown == monkey.choose(before.deal, temper, turn.view)
    (some(:move(move)), [turn]) => turn.action == :move(move) and after.turn is none
    else => false
  }
}
