// A game as a conversation: a line comes in, and whole lines go out.
part session_secrecy, session_spec

import random
import ./board
import ./cards { Topic }
import ./commands { Command }
import ./crocodile
import ./crossing { Crossing, Role, can_show }
import ./deal { Deal }
import ./debrief
import ./hindsight
import ./ledger { Entry, Ledger }
import ./length_option { Length }
import ./marks { Memory }
import ./monkey
import ./narration
import ./river { Move, Shore, View }
import ./rulebook
import ./scorecard { Row }
import ./scoring { Score }
import ./silence { Temper }
import ./temper_option { TemperOption }

pub type Session {
  role: Role,
  seed: Int,
  length: Length,
  // What `--temper` asked for, which may be a secret one.
  temper_option: TemperOption?,
  // How the computer's monkey plays. The computer's crocodile is never given it.
  temper: Temper,
  // The crossing that's under way or has just ended, and its number, from 1.
  crossing: Crossing,
  number: Int = 1,
  ledger: Ledger = Ledger.new(),
  pub readonly is_over: Bool = false,
}

// A deal depends only on the seed and the crossing's number, and not on how anyone has played.
fn new_crossing(seed: Int, number: Int, reading: Temper) -> Crossing {
  var rng = random.stream(seed, number)
  Crossing.new(Deal.roll(edit rng), reading)
}

pub fn Session.new(role: Role, seed: Int, length: Length, option: TemperOption? = none) -> Session {
  claim result.number == 1 and result.crossing.deal == new_crossing(seed, 1, :haggler).deal
  claim result.ledger.entries.is_empty()
  claim result.temper_option == option and result.temper == temper_option.temper(option, seed)

  // She takes any monkey for a haggler at first.
  claim result.crossing.view.reading == :haggler
  claim result.ledger.memory == Memory.new() and result.ledger.rival_memory == Memory.new()

  temper = temper_option.temper(option, seed)
  Session {
    role,
    seed,
    length,
    temper_option: option,
    temper,
    crossing: new_crossing(seed, 1, :haggler),
  }
}

// Call this once, before the first `respond`.
pub fn Session.open(edit self) -> Text {
  claim @crossing.deal == old @crossing.deal
    and @temper_option == old @temper_option
    and @temper == old @temper
  claim @crossing.view.reading == old @crossing.view.reading
  claim @ledger == old @ledger

  // It leaves the player with the next turn.
  claim if old @crossing.turn == :monkey { @crossing.turn == @role }

  @set_out() + @prompt()
}

fn Session.set_out(edit self) -> Text {
  // The computer's monkey takes his first turn by his temper's table too.
  claim if @role is :crocodile {
    @crossing.steps.last() is some(step)
      and step.action is :show(shown)
      and shown == monkey.choose(@crossing.deal, @temper, old @crossing.view)
  }

  scene = match @role {
    :monkey => narration.own_heart(@crossing.deal.heart)
    :crocodile => narration.monkeys_tale + @computer_shows()
  }

  "\n{narration.heading(@number, @length)}{scene}{@board()}"
}

fn Session.is_ashore(self) -> Bool { @crossing.turn is none }

// Whether the crocodile learns his habits, as she does with any `--temper`.
fn Session.has_tempers(self) -> Bool { @temper_option is not none }

fn Session.board(self) -> Text {
  match @role {
    :monkey =>
      board.monkey_board(@crossing.deal, @crossing.view, @crossing.pearls_paid, @has_tempers())
    :crocodile => board.crocodile_board(@crossing.view, @crossing.pearls_paid, @has_tempers())
  }
}

fn Session.prompt(self) -> Text {
  if @is_over { return "" }
  if @is_ashore() { return narration.prompt_ashore }

  match @role {
    :monkey => board.monkey_prompt(@crossing.deal, @crossing.view)
    :crocodile => board.crocodile_prompt(@crossing.view)
  }
}

pub fn Session.respond(edit self, line: Str) -> Text {
  require not @is_over
  spec command = commands.parse(line, old @role)
  spec before = old @crossing

  // The computer's monkey keeps one temper all match.
  claim @temper_option == old @temper_option and @temper == old @temper

  // A deal lasts until its crossing is over, and the next one goes by the seed and its number.
  claim @role == old @role and @seed == old @seed and @length == old @length
  claim if @number == old @number {
    @crossing.deal == before.deal
  } else {
    before.turn is none
      and @number == old @number + 1
      and @crossing.deal == new_crossing(@seed, @number, @ledger.memory.reading).deal
  }

  // A reading lasts a whole crossing, and the next one's comes from her memory.
  claim @crossing.view.reading
    == if @number == old @number { before.view.reading } else { @ledger.memory.reading }

  // Moving on from an ending always starts the next crossing.
  claim if before.turn is none and command == :next { @number == old @number + 1 }

  // The game ends, and so tells its seed, just when it's left or its last crossing is over.
  claim if @is_over { command == :quit or @is_finished() }
  claim if command == :quit or (before.turn is not none and @is_finished()) { @is_over }

  // Each crossing goes into the ledger once, as it ends, and its scores and marks into the totals.
  // No earlier entry changes.
  claim is_tallied(old self, self)

  // Asking for the scorecard changes nothing.
  claim if command == :score { identical(self, old self) }

  // A line that isn't a legal turn changes nothing, unless it leaves or moves on from an ending.
  claim if not is_legal_turn(before, command)
      and command != :quit
      and not (before.turn is none and command == :next) {
    identical(self, old self)
  }

  // A legal turn is played as it was typed, and silence is always one.
  claim if is_legal_turn(before, command) { is_round(before, @temper, command, @crossing) }
  claim if before.turn == :monkey and command == :show([]) {
    is_round(before, @temper, command, @crossing)
  }

  reply: Text = match commands.parse(line, @role) {
    none => narration.not_understood
    some(:show(_) | :move(_)) if @is_ashore() => narration.crossing_is_over
    some(:show(topics)) => @show(topics)
    some(:move(move)) => @move(move)
    some(:next) => if @is_ashore() { @next_crossing() } else { "" }
    some(:look) => if @is_ashore() { @debriefing() } else { @board() }
    some(:score) => @scorecard()
    some(:look_up(page)) => "\n{rulebook.look_up(page, @has_tempers())}\n"
    some(:quit) => {
      @is_over = true
      narration.leaving + @parting_words()
    }
  }

  reply + @prompt()
}

fn Session.show(edit self, topics: [Topic]) -> Text {
  spec before = old @crossing
  claim if can_show(before, topics) {
    before.turn == :monkey and is_round(before, @temper, :show(copy topics), @crossing)
  } else {
    identical(self, old self)
  }

  claim if @is_over { old @is_over or @is_finished() }
  claim if before.turn is not none and @is_finished() { @is_over }
  claim is_tallied(old self, self)

  if @crossing.refusal_to_show(topics) is some((topic, reason)) {
    return narration.refusal_to_show(topic, reason)
  }

  shown = @crossing.deal.cards_on(topics)
  @crossing.show(shown) catch _ { panic("it's his turn, and he holds these unshown cards") }
  move = crocodile.choose(@crossing.view)
  @crossing.move(move) catch _ { panic("the computer makes only legal moves") }
  "\n" + narration.your_cards(shown) + narration.her_move(move, @crossing.view) + @finish_round()
}

fn Session.move(edit self, move: Move) -> Text {
  spec before = old @crossing
  claim if before.view.refusal(move) is none {
    before.turn == :crocodile and is_round(before, @temper, :move(move), @crossing)
  } else {
    identical(self, old self)
  }

  claim if @is_over { old @is_over or @is_finished() }
  claim if before.turn is not none and @is_finished() { @is_over }
  claim is_tallied(old self, self)

  if @crossing.view.refusal(move) is some(reason) { return narration.refusal_to_move(reason) }

  @crossing.move(move) catch _ { panic("it's her turn, and the move is legal") }
  var story = "\n" + narration.your_move(move, @crossing.view)
  if @crossing.turn == :monkey { story += @computer_shows() }
  story + @finish_round()
}

fn Session.computer_shows(edit self) -> Text {
  shown = monkey.choose(@crossing.deal, @temper, @crossing.view)
  @crossing.show(shown) catch _ { panic("the computer shows only unshown cards that it holds") }
  narration.his_cards(shown)
}

// Ends a round with the board for the next one, or with the crossing's ending if they've landed.
fn Session.finish_round(edit self) -> Text {
  shore = @crossing.view.shore() else return @board()
  score = @ledger.record(@number, @crossing, @role, @temper, @has_tempers())
  @is_over = @number == @length
  @ending(shore, score)
}

fn Session.ending(self, shore: Shore, score: Score) -> Text {
  proved require @is_ashore()

  var story = "{narration.ending(@crossing.deal.heart, shore)}\n{@debriefing()}"
  if @role is :monkey {
    best = hindsight.search(@crossing.deal, @crossing.view.reading)
    story += hindsight.advice(best, score, @has_tempers())
  }

  story += scoring.report(score, @ledger.total())
  if @is_over {
    story += @scorecard() + scoring.verdict(@ledger.total()) + @parting_words()
  }

  story
}

// The part of an ending that `look` repeats.
fn Session.debriefing(self) -> Text {
  proved require @is_ashore()

  var text = "\n{debrief.text(@crossing)}\n"
  if @has_tempers() {
    text += debrief.lesson(@crossing.steps, @ledger.memory, is_last: @number == @length) + "\n"
  }

  text
}

fn Session.row_under_way(self) -> Row {
  proved require not @is_ashore()

  // The crocodile's row has nothing of the deal in it.
  claim if @role is :crocodile {
    result == Row { number: @number, reading: @crossing.view.reading }
  }

  // The monkey is shown the same score to beat that `is_tallied` counts when he lands.
  claim if @role is :monkey {
    result.computer
      == scoring.self_play(@crossing.deal, @temper, @ledger.rival_memory.reading).score(@role)
  }

  row = Row { number: @number, reading: @crossing.view.reading }
  match @role {
    :monkey => {
      rival = @ledger.rival(@crossing, @temper)
      Row { ..row, heart: @crossing.deal.heart, computer: rival.score(:monkey) }
    }
    // The computer's pearls say whether it chose the right shore, so they'd give the heart away
    // too.
    :crocodile => row
  }
}

fn Session.scorecard(self) -> Text {
  var rows = @ledger.finished_rows()
  if not @is_ashore() { rows.push(@row_under_way()) }

  "\n{scorecard.text(rows, @ledger.memory, @has_tempers())}\n"
}

fn Session.next_crossing(edit self) -> Text {
  @number += 1
  @crossing = new_crossing(@seed, @number, @ledger.memory.reading)
  @set_out()
}

// The seed gives away every deal, so it's only told at the end, as a secret temper is.
fn Session.parting_words(self) -> Text {
  told: Text = if @temper_option == :secret { narration.temper_revealed(@temper) } else { "" }
  told + narration.replay_hint(@seed, @length, @temper_option)
}
