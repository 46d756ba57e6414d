// A game as a conversation: a line comes in, and whole lines go out.
import random
import ./cards { Card, Topic }
import ./commands
import ./crocodile
import ./crossing { Crossing }
import ./deal { Deal }
import ./narration
import ./rulebook

pub type Session { crossing: Crossing, pub readonly is_over: Bool = false }

pub fn Session.new(seed: Int) -> Session {
  var rng = random.new(seed)
  Session { crossing: Crossing.new(Deal.roll(edit rng)) }
}

pub fn Session.opening(self) -> Text {
  narration.secret(@crossing.deal.heart) + @board() + @prompt()
}

fn Session.board(self) -> Text {
  narration.monkey_board(@crossing.deal, @crossing.view, @crossing.pearls_paid)
}

fn Session.prompt(self) -> Text {
  if @is_over { return "" }
  narration.monkey_prompt(@crossing.deal, @crossing.view)
}

pub fn Session.respond(edit self, line: Str) -> Text {
  require not @is_over

  reply: Text = match commands.parse(line, :monkey) {
    none | some(:move(_)) => "I didn't follow that. Type help for the commands.\n"
    some(:show(topics)) => @show(topics)
    some(:next) => ""
    some(:look) => @board()
    some(:cards) => "\n{rulebook.card_frequencies()}\n"
    some(:model) => "\n{rulebook.model_of_silence()}\n"
    some(:rules) => "\n{rulebook.text()}\n"
    some(:help) => "\n{rulebook.commands}\n"
    some(:quit) => {
      @is_over = true
      "You leave the river.\n"
    }
  }

  reply + @prompt()
}

fn Session.show(edit self, topics: [Topic]) -> Text {
  var shown = List<Card>()
  for topic in topics {
    card = @crossing.deal.card_on(topic)
      else return "You hold no {topic.name} card, and evidence can't be forged.\n"
    if @crossing.view.clue(topic) is :shown(_) { return "She has seen your {topic.name} card.\n" }
    shown.push(card)
  }

  @crossing.show(shown) catch _ { panic("it's his turn, and he holds these unshown cards") }
  move = crocodile.choose(@crossing.view)
  @crossing.move(move) catch _ { panic("the computer makes only legal moves") }
  "\n" + narration.your_cards(shown) + narration.her_move(move, @crossing.view) + @finish_round()
}

// Sets out the next turn, or tells how the crossing ended.
fn Session.finish_round(edit self) -> Text {
  shore = @crossing.view.shore() else return @board()
  @is_over = true
  "{narration.ending(@crossing.deal.heart, shore)}\n"
}
