// What's revealed once they're ashore: the secrets, how the computer's odds changed, and what she
// has learned.
import ./cards { Card, Topic }
import ./crossing { Crossing, Step }
import ./marks { Conduct, Memory }
import ./narration
import ./odds { Clues, Odds }
import ./river { View }
import ./silence { Temper }
import ./layout

// One thing that happened. Her own moves have no odds, since they tell her nothing.
data Beat { label: Text, odds: Odds? }

// The cards go in one at a time and the silence last, so that each one's effect can be seen.
fn monkey_beats(before: View, shown: [Card], after: View) -> List<Beat> {
  var beats = List<Beat>(), clues = before.clues
  for card in shown {
    clues[Int(card.topic)] = :shown(card.lean)
    beats.push(Beat { label: "Shown: {card.text()}", odds: odds.of_clues(before.reading, clues) })
  }

  pressed = Topic.all.filter(topic => after.clue(topic) != clues[Int(topic)])
  if not pressed.is_empty() {
    names = pressed.map(topic => topic.name).join(", ")
    beats.push(Beat { label: "Silent on {names}", odds: after.odds() })
  }

  beats
}

fn beats(crossing: Crossing) -> List<Beat> {
  var view = View.start(crossing.view.reading)
  var all: List<Beat> = [Beat { label: "Before a word", odds: view.odds() }]
  for step in crossing.steps {
    match step.action {
      :show(shown) => all += monkey_beats(view, shown, step.view)
      :move(:ask(topic)) => all.push(Beat { label: "  she asks about {topic.name}", odds: none })
      :move(:swim(shore)) =>
        all.push(Beat { label: "  she swims for the {shore.name}", odds: none })
    }

    view = step.view
  }

  all
}

// What she'd have thought if she had seen his whole hand. A blank is as common in either deck, so
// it weighs the same as a topic that she hasn't heard about.
fn face_up_odds(crossing: Crossing) -> Odds {
  var clues: Clues = View.start(crossing.view.reading).clues
  for card in crossing.deal.hand() { clues[Int(card.topic)] = :shown(card.lean) }
  odds.of_clues(crossing.view.reading, clues)
}

// The bar has a # for each 5%, and a line where the odds are even.
fn bar(percent: Int) -> Text {
  filled = (percent + 2) / 5
  cells = "#".repeat(filled) + ".".repeat(20 - filled)
  "{cells[..10]}|{cells[10..]}"
}

fn chart(crossing: Crossing) -> Text {
  face_up = Beat { label: "(Had she seen every card)", odds: face_up_odds(crossing) }
  var rows: List<List<Text>> = [["The computer's odds on the tree", "", "chest     |      tree"]]
  for beat in beats(crossing) + [face_up] {
    rows.push(match beat.odds {
      some(odds) => [beat.label, "{odds.percent()}%", bar(odds.percent())]
      none => [beat.label, "", ""]
    })
  }

  layout.indented_table(rows, [:left, :right, :left])
}

fn secrets(crossing: Crossing) -> Text {
  place = if crossing.deal.heart is :tree { "the tree" } else { "his chest" }
  hidden = crossing.deal.hand().filter(card => crossing.view.clue(card.topic) is :silent(_))
  if hidden.is_empty() {
    return "The heart was in {place}, and he kept no card back.\n"
  }

  rows: List<List<Text>> = hidden.map(card => [card.topic.name, card.text(), card.lean.text])
  "The heart was in {place}. He kept back:\n{layout.indented_table(rows, [:left, :left, :left])}"
}

pub fn text(crossing: Crossing) -> Text {
  // Nothing is revealed in mid-river.
  proved require crossing.turn is none

  "{secrets(crossing)}\n{chart(crossing)}"
}

fn conduct_text(conduct: Conduct) -> Text {
  match conduct {
    :shown(pressure) => "shown when {pressure.name}"
    :silent(pressure) => "silent when {pressure.name}"
  }
}

// `memory` has this crossing's marks in it already.
pub fn lesson(steps: [Step], memory: Memory, is_last: Bool) -> Text {
  var rows: List<List<Text>> = [["", "what he did", "marks"]]
  for topic in Topic.all {
    conduct = marks.conduct(steps, topic)
    rows.push([topic.name, conduct_text(conduct), marks.earned_text(conduct)])
  }

  totals = memory.totals_text()
  var text = "{layout.indented_table(rows, [:left, :left, :left])}\nMarks in all: {totals}.\n"
  if not is_last {
    text += "In the next crossing she takes him for a {memory.reading.name}.\n"
  }

  text
}
