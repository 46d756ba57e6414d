// The story of a crossing, in words.
import ./cards { Card, Place, Topic }
import ./river { BadMove, Move, Position, Shore, View }

table question(topic: Topic) -> Str {
  :pulse  => "Give me your wrist, little one. What would I feel?"
  :branch => "Which branch did you hang it on, exactly?"
  :gaze   => "Look at me. Where do your eyes keep going?"
  :parrot => "That parrot sees everything. What does she say?"
}

// Where a stroke has brought them.
table arrival(position: Position) -> Str {
  -2 => "into the dark of the den"
  -1 => "to the black water beside the den"
  0  => "back to midstream"
  1  => "to the shallows below the tree"
  2  => "up onto the roots of the tree"
}

// `view` is the one that the move led to.
pub fn her_move(move: Move, view: View) -> Text {
  match move {
    :ask(topic) => "She pays a pearl. \"{question(topic)}\"\n"
    :swim(_) => "She swims {arrival(view.position)}.\n"
  }
}

pub fn your_move(move: Move, view: View) -> Text {
  match move {
    :ask(topic) => "You pay a pearl. \"{question(topic)}\"\n"
    :swim(_) => "You swim {arrival(view.position)}.\n"
  }
}

pub table refusal(reason: BadMove) -> Str {
  :ashore        => "You've landed already."
  :already_shown => "He has shown you that card. Keep your pearl."
  :already_asked => "You've asked that, and he's said all he will. Keep your pearl."
  :too_late      => "There's no time for that. You must reach a shore before dark."
}

pub fn his_cards(shown: [Card]) -> Text {
  if shown.is_empty() { return "He says nothing.\n" }
  shown.map(card => "He shows you: {card.text()}.\n").join("")
}

pub fn your_cards(shown: [Card]) -> Text {
  if shown.is_empty() { return "You say nothing.\n" }
  shown.map(card => "You show her: {card.text()}.\n").join("")
}

pub const boast: Str = "\"My heart? I left it in the tree!\" says the monkey on your back.\n"

pub fn secret(heart: Place) -> Text {
  match heart {
    :tree => "Your heart really is in the tree. Now to make her believe it.\n"
    :chest => "Your heart is in your chest. She must not work that out.\n"
  }
}

pub table ending(heart: Place, shore: Shore) -> Str {
  :tree  | :tree => "He fetches his heart down to show her, and they part as friends."
  :chest | :tree => "\"Who keeps his heart in a tree?\" he calls down, well out of reach."
  :tree  | :den  => "He was telling the truth. She has lost a friend, and has no heart to eat."
  :chest | :den  => "His heart was in his chest all along. She dines well."
}
