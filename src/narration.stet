// The story of a match, and the game's other remarks to the player.
import ./cards { Card, Place, Topic }
import ./crossing { BadShow }
import ./layout { screen_width }
import ./length_option { Length, default_length }
import ./river { BadMove, Move, Position, Shore, View }
import ./silence { Temper }
import ./temper_option { TemperOption }

pub const not_understood: Str = "I didn't follow that. Type help for the commands.\n"
pub const crossing_is_over: Str = "That crossing is over.\n"
pub const prompt_ashore: Str = "Press Enter for the next crossing.\n"
pub const leaving: Str = "You leave the river.\n"

pub fn heading(number: Int, length: Length) -> Text { "=== Crossing {number} of {length} ===\n" }

table question(topic: Topic) -> Str {
  :pulse  => "Give me your wrist, little one. What would I feel?"
  :branch => "Which branch did you hang it on, exactly?"
  :gaze   => "Look at me. Where do your eyes keep going?"
  :parrot => "That parrot sees everything. What does she say?"
}

// Where a stroke has brought them.
table arrival(position: Position) -> Str {
  -2 => "into the dark of the den"
  -1 => "to the black water beside the den"
  0  => "back to midstream"
  1  => "to the shallows below the tree"
  2  => "up onto the roots of the tree"
}

// `view` is the one that the move led to.
pub fn her_move(move: Move, view: View) -> Text {
  match move {
    :ask(topic) => "She pays a pearl. \"{question(topic)}\"\n"
    :swim(_) => "She swims {arrival(view.position)}.\n"
  }
}

pub fn your_move(move: Move, view: View) -> Text {
  match move {
    :ask(topic) => "You pay a pearl. \"{question(topic)}\"\n"
    :swim(_) => "You swim {arrival(view.position)}.\n"
  }
}

pub table refusal_to_move(reason: BadMove) -> Str {
  :ashore        => "You've landed already.\n"
  :already_shown => "He has shown you that card. Keep your pearl.\n"
  :already_asked => "You've asked that, and he's said all he will. Keep your pearl.\n"
  :too_late      => "There's no time for that. You must reach a shore before dark.\n"
}

pub fn refusal_to_show(topic: Topic, reason: BadShow) -> Text {
  match reason {
    :not_held => "You hold no {topic.name} card, and evidence can't be forged.\n"
    :already_shown => "She has seen your {topic.name} card.\n"
  }
}

pub fn his_cards(shown: [Card]) -> Text {
  if shown.is_empty() { return "He says nothing.\n" }
  shown.map(card => "He shows you: {card.text()}.\n").join("")
}

pub fn your_cards(shown: [Card]) -> Text {
  if shown.is_empty() { return "You say nothing.\n" }
  shown.map(card => "You show her: {card.text()}.\n").join("")
}

pub const monkeys_tale: Str = "\"My heart? I left it in the tree!\" says the monkey on your back.\n"

pub fn own_heart(heart: Place) -> Text {
  match heart {
    :tree => "Your heart really is in the tree. Now to make her believe it.\n"
    :chest => "Your heart is in your chest. She must not work that out.\n"
  }
}

pub table ending(heart: Place, shore: Shore) -> Str {
  :tree  | :tree => "He fetches his heart down to show her, and they part as friends."
  :chest | :tree => "\"Who keeps his heart in a tree?\" he calls down, well out of reach."
  :tree  | :den  => "He was telling the truth. She has lost a friend, and has no heart to eat."
  :chest | :den  => "His heart was in his chest all along. She dines well."
}

pub fn temper_revealed(temper: Temper) -> Text { "The computer's monkey was a {temper.name}.\n" }

pub fn replay_hint(seed: Int, length: Length, option: TemperOption?) -> Text {
  var options = "--seed {seed}"
  if length != default_length { options += " --crossings {length}" }
  if option is some(temper) { options += " --temper {temper.name}" }

  words = "To play these deals again, use"
  gap = if words.size + 1 + options.size <= screen_width { " " } else { "\n" }
  "{words}{gap}{options}\n"
}
