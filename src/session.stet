// A game as a conversation: a line comes in, and whole lines go out.
import random
import ./cards { Card, Topic }
import ./commands
import ./crocodile
import ./crossing { Crossing, Role }
import ./deal { Deal }
import ./debrief
import ./monkey
import ./narration
import ./river { Move }
import ./rulebook

pub type Session { role: Role, crossing: Crossing, pub readonly is_over: Bool = false }

pub fn Session.new(role: Role, seed: Int) -> Session {
  var rng = random.new(seed)
  Session { role, crossing: Crossing.new(Deal.roll(edit rng)) }
}

// Call this once, before the first `respond`.
pub fn Session.open(edit self) -> Text {
  scene = match @role {
    :monkey => narration.secret(@crossing.deal.heart)
    :crocodile =>
      "\"My heart? I left it in the tree!\" says the monkey on your back.\n" + @computer_shows()
  }

  scene + @board() + @prompt()
}

fn Session.board(self) -> Text {
  match @role {
    :monkey => narration.monkey_board(@crossing.deal, @crossing.view, @crossing.pearls_paid)
    :crocodile => narration.crocodile_board(@crossing.view, @crossing.pearls_paid)
  }
}

fn Session.prompt(self) -> Text {
  if @is_over { return "" }

  match @role {
    :monkey => narration.monkey_prompt(@crossing.deal, @crossing.view)
    :crocodile => narration.crocodile_prompt(@crossing.view)
  }
}

pub fn Session.respond(edit self, line: Str) -> Text {
  require not @is_over

  reply: Text = match commands.parse(line, @role) {
    none => "I didn't follow that. Type help for the commands.\n"
    some(:show(topics)) => @show(topics)
    some(:move(move)) => @move(move)
    some(:next) => ""
    some(:look) => @board()
    some(:cards) => "\n{rulebook.card_frequencies()}\n"
    some(:model) => "\n{rulebook.model_of_silence()}\n"
    some(:rules) => "\n{rulebook.text()}\n"
    some(:help) => "\n{rulebook.commands}\n"
    some(:quit) => {
      @is_over = true
      "You leave the river.\n"
    }
  }

  reply + @prompt()
}

fn Session.show(edit self, topics: [Topic]) -> Text {
  var shown = List<Card>()
  for topic in topics {
    card = @crossing.deal.card_on(topic)
      else return "You hold no {topic.name} card, and evidence can't be forged.\n"
    if @crossing.view.clue(topic) is :shown(_) { return "She has seen your {topic.name} card.\n" }
    shown.push(card)
  }

  @crossing.show(shown) catch _ { panic("it's his turn, and he holds these unshown cards") }
  move = crocodile.choose(@crossing.view)
  @crossing.move(move) catch _ { panic("the computer makes only legal moves") }
  "\n" + narration.your_cards(shown) + narration.her_move(move, @crossing.view) + @finish_round()
}

fn Session.move(edit self, move: Move) -> Text {
  if @crossing.view.refusal(move) is some(reason) { return "{narration.refusal(reason)}\n" }

  @crossing.move(move) catch _ { panic("it's her turn, and the move is legal") }
  var story = "\n" + narration.your_move(move, @crossing.view)
  if @crossing.turn == :monkey { story += @computer_shows() }
  story + @finish_round()
}

fn Session.computer_shows(edit self) -> Text {
  shown = monkey.choose(@crossing.deal, @crossing.view)
  @crossing.show(shown) catch _ { panic("the computer shows only unshown cards that it holds") }
  narration.his_cards(shown)
}

// Sets out the next turn, or tells how the crossing ended.
fn Session.finish_round(edit self) -> Text {
  shore = @crossing.view.shore() else return @board()
  @is_over = true
  "{narration.ending(@crossing.deal.heart, shore)}\n\n{debrief.text(@crossing)}"
}
