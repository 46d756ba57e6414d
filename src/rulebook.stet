// What's published to the player. Its numbers come from the tables that the game plays by.
import unicode
import ./cards { Card, Lean, Topic, pile_size }
import ./odds
import ./silence { Pressure, chances, still_hidden }

pub fn text() -> Text { [card_frequencies(), model_of_silence()].join("\n") }

pub fn card_frequencies() -> Text {
  var rows: List<List<Text>> = [["topic", "card", "points to", "tree", "chest", "worth"]]
  for topic in Topic.all {
    for lean in Lean.all {
      card = Card { topic, lean }
      in_tree = card.copies(:tree)
      in_chest = card.copies(:chest)
      worth = odds.of_clue(topic, :shown(lean)).factor()
      rows.push([topic.name, card.text(), lean.text, "{in_tree}", "{in_chest}", worth])
    }

    rows.push([topic.name, "(a blank)", "", "{topic.blanks(:tree)}", "{topic.blanks(:chest)}", "-"])
  }

  """
    THE CARDS
    On each topic he draws once from a pile of {pile_size}. Here are the copies in each
    pile when the heart is in the tree, and when it's in his chest. The odds on
    the tree start even, and a shown card multiplies them by its worth.

    {unicode.format_table(rows, [:left, :left, :left, :right, :right, :right])}
    """
}

// A table with a column for each pressure that he can be heard under.
fn by_pressure<T>(
  corner: Str,
  items: [T],
  label: fn(T) -> Text,
  cell: fn(T, Pressure) -> Text,
) -> Text {
  pressures: List<Pressure> = [:calm, :afraid, :asked]
  var rows: List<List<Text>> = [[Text(corner)] + pressures.map(pressure => Text(pressure.name))]
  for item in items {
    rows.push([label(item)] + pressures.map(pressure => cell(item, pressure)))
  }

  unicode.format_table(rows, [:left, :right, :right, :right])
}

pub fn model_of_silence() -> Text {
  hidden = by_pressure(
    "still hidden",
    Lean.all,
    lean => lean.text,
    (lean, pressure) => { "{still_hidden(lean, pressure)}/{chances}" },
  )
  worth = by_pressure(
    "silence on",
    Topic.all,
    topic => topic.name,
    (topic, pressure) => { odds.of_clue(topic, :silent(pressure)).factor() },
  )

  """
    THE MODEL OF SILENCE
    She takes a monkey to be calm at first, afraid once he has been beside her
    den, and hardest pressed on a topic that she has asked about. This is how
    often she expects a card to be still hidden, by the hardest he's been
    pressed on it. The computer's monkey plays just so. You needn't.

    {hidden}
    So silence may be a blank, a good card held back or a bad one buried. Each
    topic with no card shown multiplies the odds on the tree by one of these.
    If he shows the card later, its worth takes the place of the silence.

    {worth}
    """
}

pub const commands: Str = """
  COMMANDS
  show TOPIC...  as the monkey, show your cards on these topics
  silent         as the monkey, show nothing
  ask TOPIC      as the crocodile, pay to ask about a topic
  swim SHORE     as the crocodile, swim a stroke toward the den or the tree
  look           see the river and the cards again
  cards          see the card frequencies
  model          see the model of silence
  rules          see all of the rules
  quit           leave the game

  The topics are pulse, branch, gaze and parrot. You may drop the verb and
  shorten a name, so "pu g" shows two cards, and "t" swims for the tree.
  "s" is short for silent.

  """
