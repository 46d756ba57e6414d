// What's published to the player. Its numbers come from the tables that the game plays by.
import unicode
import ./cards { Card, Lean, Topic, pile_size }
import ./marks
import ./odds
import ./river { daylight, escape_prize, question_price, right_shore_prize, strokes_to_shore }
import ./silence { Pressure, Temper, chances, still_hidden }

// What a player can look up, in a match or before one.
pub type Page = cards | model | rules | help

pub fn look_up(page: Page, has_tempers: Bool) -> Text {
  match page {
    :cards => card_frequencies()
    :model => model(has_tempers)
    :rules => text(has_tempers)
    :help => commands
  }
}

pub fn text(has_tempers: Bool) -> Text {
  [introduction(), the_river(), card_frequencies(), model(has_tempers), commands].join("\n")
}

pub fn introduction() -> Text {
  """
    THE MONKEY'S MISSING HEART
    In midstream, the crocodile tells the monkey on her back that she wants his
    heart. He says that he left it in the tree. In truth its place is rolled in
    secret, tree or chest at even odds, and he draws evidence that tends to match.

    The monkey shows any cards that he holds, or stays silent. He wins {escape_prize} pearls
    if she takes him to the tree, and then keeps whatever she paid him on the way.

    The crocodile pays {question_price} pearl to ask a question, or swims a stroke. She wins {right_shore_prize}
    for the right shore: her den if his heart is in his chest, or else the tree.

    Evidence multiplies the odds on the tree: x3.00 favors it, and x0.60 the chest.
    Win more than the computer would in your place. Type help or rules in play.

    """
}

// What every game begins with. Its last line advertises the option, and isn't a rule, so `text`
// leaves it out: the plain rules say nothing of tempers, and with the option they explain them.
pub fn opening() -> Text {
  introduction() + "With --temper, the monkey has habits, and the crocodile learns to read them.\n"
}

fn the_river() -> Text {
  """
    THE RIVER
    The monkey goes first, and has a turn after each of her moves until they land.
    Each shore is {strokes_to_shore} strokes from midstream. She has {daylight} moves before dark, and
    can't make one that leaves no time to land. She may ask about each topic once.
    He needn't answer, and may show any of his cards on any turn.

    """
}

pub fn card_frequencies() -> Text {
  var rows: List<List<Text>> = [["topic", "card", "points to", "tree", "chest", "worth"]]
  for topic in Topic.all {
    for lean in Lean.all {
      card = Card { topic, lean }
      in_tree = card.copies(:tree)
      in_chest = card.copies(:chest)

      // A shown card is worth the same under every reading.
      worth = odds.of_clue(:haggler, topic, :shown(lean)).factor()
      rows.push([topic.name, card.text(), lean.text, "{in_tree}", "{in_chest}", worth])
    }

    rows.push([topic.name, "(a blank)", "", "{topic.blanks(:tree)}", "{topic.blanks(:chest)}", "-"])
  }

  """
    THE CARDS
    On each topic he draws once from a pile of {pile_size}. Here are the copies in each
    pile when the heart is in the tree, and when it's in his chest. The odds on
    the tree start even, and a shown card multiplies them by its worth.

    {unicode.format_table(rows, [:left, :left, :left, :right, :right, :right])}
    """
}

// A table with a column for each pressure that he can be heard under.
fn by_pressure<T>(
  corner: Str,
  items: [T],
  label: fn(T) -> Text,
  cell: fn(T, Pressure) -> Text,
) -> Text {
  pressures: List<Pressure> = [:calm, :afraid, :asked]
  var rows: List<List<Text>> = [[Text(corner)] + pressures.map(pressure => Text(pressure.name))]
  for item in items {
    rows.push([label(item)] + pressures.map(pressure => cell(item, pressure)))
  }

  unicode.format_table(rows, [:left, :right, :right, :right])
}

fn hidden_table(corner: Str, temper: Temper) -> Text {
  by_pressure(
    corner,
    Lean.all,
    lean => lean.text,
    (lean, pressure) => { "{still_hidden(temper, lean, pressure)}/{chances}" },
  )
}

fn worth_table(corner: Str, temper: Temper) -> Text {
  by_pressure(
    corner,
    Topic.all,
    topic => topic.name,
    (topic, pressure) => { odds.of_clue(temper, topic, :silent(pressure)).factor() },
  )
}

pub fn model(has_tempers: Bool) -> Text {
  page = model_of_silence(has_tempers)
  if has_tempers { "{page}\n{her_reading()}" } else { page }
}

// Without tempers there's only the haggler's table, which goes unnamed.
fn for_each_temper(has_tempers: Bool, title: Str, draw: fn(Str, Temper) -> Text) -> Text {
  if not has_tempers { return draw(title, :haggler) }
  Temper.all.map(temper => draw("{temper.name}: {title}", temper)).join("\n")
}

fn model_of_silence(has_tempers: Bool) -> Text {
  """
    THE MODEL OF SILENCE
    She takes a monkey to be calm at first, afraid once he has been beside her
    den, and hardest pressed on a topic that she has asked about. {about_hiding(has_tempers)}

    {for_each_temper(has_tempers, "still hidden", hidden_table)}
    So silence may be a blank, a good card held back or a bad one buried. {about_worths(has_tempers)}

    {for_each_temper(has_tempers, "silence on", worth_table)}
    """
}

// These sentences, and those of `about_worths`, begin near the end of one of the page's lines.
fn about_hiding(has_tempers: Bool) -> Str {
  if has_tempers {
    """
      This is how
      often each temper has a card still hidden, by the hardest he's been pressed
      on it. The computer's monkey plays by one of them all match. You needn't.
      """
  } else {
    """
      This is how
      often she expects a card to be still hidden, by the hardest he's been
      pressed on it. The computer's monkey plays just so. You needn't.
      """
  }
}

fn about_worths(has_tempers: Bool) -> Str {
  if has_tempers {
    """
      Each
      topic with no card shown multiplies the odds on the tree by one of these,
      for the temper that she takes him for. If he shows the card later, its worth
      takes the place of the silence.
      """
  } else {
    """
      Each
      topic with no card shown multiplies the odds on the tree by one of these.
      If he shows the card later, its worth takes the place of the silence.
      """
  }
}

fn her_reading() -> Text {
  earned = by_pressure(
    "marks",
    [true, false],
    is_shown => if is_shown { "card shown" } else { "none shown" },
    (is_shown, pressure) => {
      marks.earned_text(if is_shown { :shown(pressure) } else { :silent(pressure) })
    },
  )

  """
    HER READING
    The computer's crocodile is never told his temper, and takes any monkey for a
    haggler at first. On landing, each topic earns marks, by the hardest that he
    was pressed on it. For a shown card, that's up to and including the turn on
    which he showed it.

    {earned}
    Marks add up through the match. In the next crossing she takes him for the
    temper with the most. In a tie she keeps her reading if it's among the
    leaders, and else prefers haggler, then boaster. A reading lasts a whole
    crossing. The computer in your place plays its own match, with its own marks.

    """
}

pub const commands: Str = """
  COMMANDS
  show TOPIC...  as the monkey, show your cards on these topics
  silent         as the monkey, show nothing
  ask TOPIC      as the crocodile, pay to ask about a topic
  swim SHORE     as the crocodile, swim a stroke toward the den or the tree
  look           see the river and the cards again
  score          see the scorecard for the match so far
  cards          see the card frequencies
  model          see the model of silence
  rules          see all of the rules
  quit           leave the game

  The topics are pulse, branch, gaze and parrot. You may drop the verb and
  shorten a name, so "pu g" shows two cards, and "t" swims for the tree.
  "s" is short for silent.

  """
