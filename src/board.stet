// What a player sees before a turn: the river, each topic's worth, and the turns that are open.
// Each public function returns whole lines.
import ./cards { Card, Topic }
import ./deal { Deal }
import ./layout { indented_table }
import ./odds { Clue }
import ./river { Shore, View, strokes_to_shore }
import ./silence { Temper }

// Whether the farther shore can still be reached.
fn warning(view: View) -> Text {
  if view.position == 0 { return "" }

  far: Shore = if view.position < 0 { :tree } else { :den }
  spare = view.moves_left - view.strokes_to(far)
  if spare < 0 { return "  It's too late to turn back for the {far.name}.\n" }
  if spare == 0 {
    return "  The next move is the last chance to turn back for the {far.name}.\n"
  }

  ""
}

fn river(view: View, pearls_paid: Int) -> Text {
  var water = ""
  for position in 1 - strokes_to_shore..strokes_to_shore {
    water += if position == view.position { "~~=@=~~" } else { "~~~.~~~" }
  }

  moves = view.moves_left.with_noun("move", "moves")
  "  DEN |{water}| TREE   {moves} till dark, {pearls_paid.with_noun("pearl", "pearls")} paid\n"
    + warning(view)
}

fn worth(reading: Temper, topic: Topic, clue: Clue) -> Text {
  odds.of_clue(reading, topic, clue).factor()
}

fn reading_line(words: Str, view: View, has_tempers: Bool) -> Text {
  if has_tempers { "  {words} a {view.reading.name}.\n" } else { "" }
}

// A topic's row sets what its card is worth beside what silence would be.
fn monkey_row(deal: Deal, view: View, topic: Topic) -> List<Text> {
  (held, if_shown): (Text, Text) = match deal.card_on(topic) {
    some(card) => (card.text(), worth(view.reading, topic, :shown(card.lean)))
    none => ("(a blank)", "-")
  }

  pressure = view.pressure(topic)
  (if_silent, note): (Text, Text) = if view.clue(topic) is :shown(_) {
    ("-", "shown")
  } else {
    (
      worth(view.reading, topic, :silent(pressure)),
      if pressure is :calm { "" } else { pressure.name },
    )
  }

  [topic.name, held, if_shown, if_silent, note]
}

pub fn monkey_board(deal: Deal, view: View, pearls_paid: Int, has_tempers: Bool) -> Text {
  var rows: List<List<Text>> = [["", "your hand", "if shown", "if silent", ""]]
  for topic in Topic.all { rows.push(monkey_row(deal, view, topic)) }

  heading = river(view, pearls_paid) + reading_line("She takes you for", view, has_tempers)
  "\n{heading}\n{layout.indented_table(rows, [:left, :left, :right, :right, :left])}\n"
}

pub fn monkey_prompt(deal: Deal, view: View) -> Text {
  unshown = deal.hand().map(card => card.topic).filter(topic => view.clue(topic) is :silent(_))
  if unshown.is_empty() {
    return "Your turn: with no card to show, you can only stay silent.\n"
  }

  "Your turn: show ({unshown.map(topic => topic.name).join(", ")}) or stay silent?\n"
}

// With tempers, each silence also has its worth under all three.
pub fn crocodile_board(view: View, pearls_paid: Int, has_tempers: Bool) -> Text {
  tempers: List<Temper> = if has_tempers { copy Temper.all[..] } else { [] }
  var rows: List<List<Text>> = [["", "what you know", "worth"]]
  for temper in tempers { rows[0].push(temper.name) }
  for topic in Topic.all {
    clue = view.clue(topic)
    known: Text = match clue {
      :shown(lean) => Card { topic, lean }.text()
      :silent(:unheard | :calm) => "(silent)"
      :silent(:afraid) => "(silent, though afraid)"
      :silent(:asked) => "(silent, though asked)"
    }

    var row: List<Text> = [topic.name, known, worth(view.reading, topic, clue)]
    for temper in tempers {
      row.push(if clue is :silent(_) { worth(temper, topic, clue) } else { "" })
    }

    rows.push(row)
  }

  heading =
    river(view, pearls_paid) + reading_line("By the marks, you take him for", view, has_tempers)
  "\n{heading}\n{layout.indented_table(rows, [:left, :left, :right, :right, :right, :right])}\n"
}

pub fn crocodile_prompt(view: View) -> Text {
  topics = Topic.all.filter(topic => view.refusal(:ask(topic)) is none).map(topic => topic.name)
  shores = Shore.all.filter(shore => view.refusal(:swim(shore)) is none).map(shore => shore.name)
  asking = if topics.is_empty() { "" } else { "ask ({topics.join(", ")}) or " }
  "Your turn: {asking}swim ({shores.join(", ")})?\n"
}
