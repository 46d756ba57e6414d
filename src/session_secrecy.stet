// Proofs that compare two games whose secrets differ. Nothing calls these functions. Each returns
// true at once for games that it isn't about, so read its body to see what's proved.
part of session

// Whether two games differ at most in their seeds, tempers, hearts, hidden cards and nerves, and
// in what the computer has learned in its own match. The scorecard repeats what earlier endings
// told, so their entries have to be the same.
fn look_alike(one: Session, other: Session) -> Bool {
  one.role == other.role
    and one.length == other.length
    and one.has_tempers() == other.has_tempers()
    and one.number == other.number
    and one.ledger.entries == other.ledger.entries
    and one.ledger.memory == other.ledger.memory
    and one.is_over == other.is_over
    and one.crossing.view == other.crossing.view
    and one.crossing.turn == other.crossing.turn
    and one.crossing.pearls_paid == other.crossing.pearls_paid
    and one.crossing.steps == other.crossing.steps
}

fn shows_the_same(one: Session, other: Session, view: View) -> Bool {
  monkey.choose(one.crossing.deal, one.temper, view)
    == monkey.choose(other.crossing.deal, other.temper, view)
}

// A monkey is told his own deal. A crocodile is told only the first cards that he shows.
fn start_alike(one: Session, other: Session) -> Bool {
  match one.role {
    :monkey => one.crossing.deal == other.crossing.deal
    :crocodile => shows_the_same(one, other, one.crossing.view)
  }
}

// The first crossing's opening tells a player nothing more than that, whatever the seed.
pub fn opening_keeps_secrets(
  role: Role,
  seed: Int,
  other_seed: Int,
  length: Length,
  option: TemperOption?,
) -> Bool fails nothing {
  claim result

  var one = Session.new(role, seed, length, option)
  var other = Session.new(role, other_seed, length, option)
  if not start_alike(one, other) { return true }

  one.open() == other.open() and look_alike(one, other)
}

// Nor does the opening of a later one.
pub fn next_opening_keeps_secrets(edit one: Session, edit other: Session, line: Str) -> Bool
    fails nothing {
  claim result

  if one.is_over or not look_alike(one, other) or not asks_for_next(one, line) { return true }
  if not start_alike(dealt_again(one), dealt_again(other)) { return true }

  one.respond(line) == other.respond(line) and look_alike(one, other)
}

fn dealt_again(session: Session) -> Session {
  Session {
    ..session,
    crossing: new_crossing(session.seed, session.number + 1, session.ledger.memory.reading),
  }
}

fn asks_for_next(session: Session, line: Str) -> Bool {
  session.is_ashore() and commands.parse(line, session.role) == :next
}

// No other reply depends on the seed, in either role, unless it ends the game.
pub fn replies_keep_the_seed(edit one: Session, other_seed: Int, line: Str) -> Bool fails nothing {
  claim result

  if one.is_over or asks_for_next(one, line) { return true }

  var other = Session { ..one, seed: other_seed }
  is_same_reply = one.respond(line) == other.respond(line)
  look_alike(one, other) and (is_same_reply or one.is_over)
}

// In mid-river, a player who is the crocodile learns nothing but the cards that he shows, whatever
// she types, until she quits or makes the stroke that lands them.
pub fn river_keeps_secrets(edit one: Session, edit other: Session, line: Str) -> Bool
    fails nothing {
  claim result

  if one.role != :crocodile or one.is_over or one.is_ashore() or not look_alike(one, other) {
    return true
  }

  if commands.parse(line, :crocodile) is some(:move(move))
      and one.crossing.view.refusal(move) is none {
    next = one.crossing.view.after_move(move)
    if next.shore() is not none or not shows_the_same(one, other, next) { return true }
  }

  if commands.parse(line, :crocodile) == :quit { return true }

  one.respond(line) == other.respond(line) and look_alike(one, other)
}

// Until the game ends, his temper shows only in the cards that he plays and in the score to beat.
// This leaves out the reply that opens a crossing. `opening_keeps_secrets` and
// `next_opening_keeps_secrets` cover that one, since games that look alike may differ in temper.
pub fn replies_keep_the_temper(edit one: Session, other_temper: Temper, line: Str) -> Bool
    fails nothing {
  claim result

  if one.is_over or asks_for_next(one, line) { return true }

  var other = Session { ..one, temper: other_temper }
  if score_to_beat(one) != score_to_beat(other) { return true }
  if commands.parse(line, one.role) is some(:move(move))
      and one.crossing.view.refusal(move) is none
      and not shows_the_same(one, other, one.crossing.view.after_move(move)) {
    return true
  }

  // The scorecard has the score to beat, and nothing else that his temper decides.
  prove one.scorecard() == other.scorecard()

  spec command = commands.parse(line, one.role)
  is_same_reply = one.respond(line) == other.respond(line)

  // Whatever the command, both games play the same turns, and so make the same entry on landing.
  prove one.crossing == other.crossing by { cases command }
  prove one.ledger.entries == other.ledger.entries
  prove look_alike(one, other)
  prove is_same_reply or one.is_over by { cases command }

  look_alike(one, other) and (is_same_reply or one.is_over)
}

// The marks and the reading in the computer's own match show only in the score to beat, even when
// hindsight says why it won more. This too leaves the reply that opens a crossing to
// `next_opening_keeps_secrets`, since games that look alike may differ in `rival_memory`.
pub fn replies_keep_the_rival_memory(edit one: Session, other_ledger: Ledger, line: Str) -> Bool
    fails nothing {
  claim result

  if one.is_over or asks_for_next(one, line) { return true }

  var other = Session { ..one, ledger: other_ledger }
  if not look_alike(one, other) or score_to_beat(one) != score_to_beat(other) { return true }

  one.respond(line) == other.respond(line) and look_alike(one, other)
}

fn score_to_beat(session: Session) -> Int? {
  rival =
    scoring.self_play(session.crossing.deal, session.temper, session.ledger.rival_memory.reading)
  rival.score(session.role)
}

// Whether the same turns have been played in the two games' current crossings.
fn have_same_past(one: Session, other: Session) -> Bool {
  one.crossing.steps == other.crossing.steps and one.is_ashore() == other.is_ashore()
}

// Whether she has the same reading and marks in two games, whatever their deals and tempers.
fn read_alike(one: Session, other: Session) -> Bool {
  one.crossing.view.reading == other.crossing.view.reading
    and one.ledger.memory == other.ledger.memory
}

// Two games with the same turns give her the same marks and readings, even once they've landed and
// revealed different hearts and cards.
pub fn reading_ignores_secrets(edit one: Session, edit other: Session, line: Str) -> Bool
    fails nothing {
  claim result

  if one.is_over or other.is_over or one.role != other.role { return true }
  if one.has_tempers() != other.has_tempers() { return true }
  if not have_same_past(one, other) or not read_alike(one, other) { return true }

  _ = one.respond(line)
  _ = other.respond(line)
  one.crossing.view.reading == other.crossing.view.reading
    and (one.ledger.memory == other.ledger.memory or not have_same_past(one, other))
}
