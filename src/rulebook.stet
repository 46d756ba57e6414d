// What's published to the player. Its numbers come from the tables that the game plays by.
import unicode
import ./cards { Card, Lean, Topic, pile_size }

pub fn card_frequencies() -> Text {
  var rows: List<List<Text>> = [["topic", "card", "points to", "tree", "chest"]]
  for topic in Topic.all {
    for lean in Lean.all {
      card = Card { topic, lean }
      rows.push([
        topic.name,
        card.text(),
        lean.text,
        "{card.copies(:tree)}",
        "{card.copies(:chest)}",
      ])
    }

    rows.push([topic.name, "(a blank)", "", "{topic.blanks(:tree)}", "{topic.blanks(:chest)}"])
  }

  """
    THE CARDS
    On each topic he draws once from a pile of {pile_size}. The last two columns count
    the copies in that pile, if the heart is in the tree or in his chest.

    {unicode.format_table(rows, [:left, :left, :left, :right, :right])}
    """
}
