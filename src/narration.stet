// The words and pictures of a crossing. Each function returns whole lines.
import unicode
import ./cards { Card, Place, Topic }
import ./deal { Deal }
import ./odds { Clue }
import ./river { BadMove, Move, Position, Shore, View, strokes_to_shore }
import ./silence { Temper }

table question(topic: Topic) -> Str {
  :pulse  => "Give me your wrist, little one. What would I feel?"
  :branch => "Which branch did you hang it on, exactly?"
  :gaze   => "Look at me. Where do your eyes keep going?"
  :parrot => "That parrot sees everything. What does she say?"
}

// Where a stroke has brought them.
table arrival(position: Position) -> Str {
  -2 => "into the dark of the den"
  -1 => "to the black water beside the den"
  0  => "back to midstream"
  1  => "to the shallows below the tree"
  2  => "up onto the roots of the tree"
}

// `view` is the one that the move led to.
pub fn her_move(move: Move, view: View) -> Text {
  match move {
    :ask(topic) => "She pays a pearl. \"{question(topic)}\"\n"
    :swim(_) => "She swims {arrival(view.position)}.\n"
  }
}

pub fn your_move(move: Move, view: View) -> Text {
  match move {
    :ask(topic) => "You pay a pearl. \"{question(topic)}\"\n"
    :swim(_) => "You swim {arrival(view.position)}.\n"
  }
}

pub table refusal(reason: BadMove) -> Str {
  :ashore        => "You've landed already."
  :already_shown => "He has shown you that card. Keep your pearl."
  :already_asked => "You've asked that, and he's said all he will. Keep your pearl."
  :too_late      => "There's no time for that. You must reach a shore before dark."
}

pub fn his_cards(shown: [Card]) -> Text {
  if shown.is_empty() { return "He says nothing.\n" }
  shown.map(card => "He shows you: {card.text()}.\n").join("")
}

pub fn your_cards(shown: [Card]) -> Text {
  if shown.is_empty() { return "You say nothing.\n" }
  shown.map(card => "You show her: {card.text()}.\n").join("")
}

pub const boast: Str = "\"My heart? I left it in the tree!\" says the monkey on your back.\n"

pub fn secret(heart: Place) -> Text {
  match heart {
    :tree => "Your heart really is in the tree. Now to make her believe it.\n"
    :chest => "Your heart is in your chest. She must not work that out.\n"
  }
}

// Whether the farther shore can still be reached.
fn warning(view: View) -> Text {
  if view.position == 0 { return "" }

  far: Shore = if view.position < 0 { :tree } else { :den }
  spare = view.moves_left - view.strokes_to(far)
  if spare < 0 { return "  It's too late to turn back for the {far.name}.\n" }
  if spare == 0 {
    return "  The next move is the last chance to turn back for the {far.name}.\n"
  }

  ""
}

fn river(view: View, pearls_paid: Int) -> Text {
  var water = ""
  for position in 1 - strokes_to_shore..strokes_to_shore {
    water += if position == view.position { "~~=@=~~" } else { "~~~.~~~" }
  }

  moves = view.moves_left.with_noun("move", "moves")
  "  DEN |{water}| TREE   {moves} till dark, {pearls_paid.with_noun("pearl", "pearls")} paid\n"
    + warning(view)
}

fn worth(reading: Temper, topic: Topic, clue: Clue) -> Text {
  odds.of_clue(reading, topic, clue).factor()
}

pub fn indented_table(rows: [List<Text>], alignments: [unicode.Align]) -> Text {
  unicode.format_table(rows, alignments).lines().map(line => "  {line.trim_end()}\n").join("")
}

fn reading_line(words: Str, view: View, has_tempers: Bool) -> Text {
  if has_tempers { "  {words} a {view.reading.name}.\n" } else { "" }
}

// Each topic's row sets what its card is worth beside what silence would be.
pub fn monkey_board(deal: Deal, view: View, pearls_paid: Int, has_tempers: Bool) -> Text {
  var rows: List<List<Text>> = [["", "your hand", "if shown", "if silent", ""]]
  for topic in Topic.all {
    pressure = view.pressure(topic)
    silence = worth(view.reading, topic, :silent(pressure))
    note = if pressure is :calm { "" } else { pressure.name }
    rows.push(match deal.card_on(topic) {
      none => [topic.name, "(a blank)", "-", silence, note]
      some(card) if view.clue(topic) is :shown(_) => [
        topic.name,
        card.text(),
        worth(view.reading, topic, :shown(card.lean)),
        "-",
        "shown",
      ]
      some(card) => [
        topic.name,
        card.text(),
        worth(view.reading, topic, :shown(card.lean)),
        silence,
        note,
      ]
    })
  }

  heading = river(view, pearls_paid) + reading_line("She takes you for", view, has_tempers)
  "\n{heading}\n{indented_table(rows, [:left, :left, :right, :right, :left])}\n"
}

pub fn monkey_prompt(deal: Deal, view: View) -> Text {
  unshown = deal.hand().map(card => card.topic).filter(topic => view.clue(topic) is :silent(_))
  if unshown.is_empty() {
    return "Your turn: with no card to show, you can only stay silent.\n"
  }

  "Your turn: show ({unshown.map(topic => topic.name).join(", ")}) or stay silent?\n"
}

// With tempers, each silence also has its worth under all three.
pub fn crocodile_board(view: View, pearls_paid: Int, has_tempers: Bool) -> Text {
  tempers: List<Temper> = if has_tempers { copy Temper.all[..] } else { [] }
  var rows: List<List<Text>> = [["", "what you know", "worth"]]
  for temper in tempers { rows[0].push(temper.name) }
  for topic in Topic.all {
    clue = view.clue(topic)
    known: Text = match clue {
      :shown(lean) => Card { topic, lean }.text()
      :silent(:unheard | :calm) => "(silent)"
      :silent(:afraid) => "(silent, though afraid)"
      :silent(:asked) => "(silent, though asked)"
    }

    var row: List<Text> = [topic.name, known, worth(view.reading, topic, clue)]
    for temper in tempers {
      row.push(if clue is :silent(_) { worth(temper, topic, clue) } else { "" })
    }

    rows.push(row)
  }

  heading =
    river(view, pearls_paid) + reading_line("By the marks, you take him for", view, has_tempers)
  "\n{heading}\n{indented_table(rows, [:left, :left, :right, :right, :right, :right])}\n"
}

pub fn crocodile_prompt(view: View) -> Text {
  topics = Topic.all.filter(topic => view.refusal(:ask(topic)) is none).map(topic => topic.name)
  shores = Shore.all.filter(shore => view.refusal(:swim(shore)) is none).map(shore => shore.name)
  asking = if topics.is_empty() { "" } else { "ask ({topics.join(", ")}) or " }
  "Your turn: {asking}swim ({shores.join(", ")})?\n"
}

pub table ending(heart: Place, shore: Shore) -> Str {
  :tree  | :tree => "He fetches his heart down to show her, and they part as friends."
  :chest | :tree => "\"Who keeps his heart in a tree?\" he calls down, well out of reach."
  :tree  | :den  => "He was telling the truth. She has lost a friend, and has no heart to eat."
  :chest | :den  => "His heart was in his chest all along. She dines well."
}
