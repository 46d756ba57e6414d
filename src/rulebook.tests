import ./screen { squeezed }

fn has_row(table_text: Str, cells: Str) -> Bool { squeezed(table_text).lines().has(cells) }

test "each card is published with its frequencies and its worth" {
  expect has_row(card_frequencies(), "pulse No beat at his wrist strong tree 6 2 x3.00")
  expect has_row(card_frequencies(), "parrot Polly saw him pack it strong chest 1 6 x0.17")
  expect has_row(card_frequencies(), "branch (a blank) 8 8 -")
}

test "the model of silence is published, with what silence is worth" {
  expect has_row(model_of_silence(false), "still hidden calm afraid asked")
  expect has_row(model_of_silence(false), "strong tree 8/10 6/10 1/10")
  expect has_row(model_of_silence(false), "mild chest 10/10 10/10 3/10")
  expect has_row(model_of_silence(false), "gaze x0.95 x0.90 x0.59")
}

// The rows of the whole rulebook from this heading to the next empty line.
fn rows_under(has_tempers: Bool, heading: Str) -> List<Text> {
  rows = squeezed(text(has_tempers)).lines().map(row => Text(row))
  expect rows.count(row => row == heading) == 1
  start = rows.find(heading) else panic("it's there once")
  below = rows[start + 1..]
  copy below[..below.find("") else panic("an empty line follows each table")]
}

fn multiplier(tree: Int, chest: Int) -> Text { "x{(F64(tree) / F64(chest)).to_fixed(2)}" }

test "every row of the cards' table has the numbers that the game deals by" {
  var expected = List<Text>()
  for topic in Topic.all {
    var tree_left = 20, chest_left = 20
    for lean in Lean.all {
      card = Card { topic, lean }
      (tree, chest) = (card.copies(:tree), card.copies(:chest))
      points_to = lean.name.replace("_", " ")
      expected.push(
        "{topic.name} {card.text()} {points_to} {tree} {chest} {multiplier(tree, chest)}"
      )
      tree_left -= tree
      chest_left -= chest
    }

    expected.push("{topic.name} (a blank) {tree_left} {chest_left} -")
  }

  has_tempers = each(false, true)
  expect rows_under(has_tempers, "topic card points to tree chest worth") == expected
  expect text(has_tempers).contains("from a pile of 20.")
}

// Each published model: whether it takes the option, how its headings begin, and its temper.
const models: List<(Bool, Text, Temper)> = [
  (false, "", :haggler),
  (true, "haggler: ", :haggler),
  (true, "boaster: ", :boaster),
  (true, "coward: ", :coward),
]

test "every row of the model of silence has the chances that the game plays by" {
  (has_tempers, name, temper) = each(models)
  expect rows_under(has_tempers, "{name}still hidden calm afraid asked") == Lean.all.map(lean => {
    tenths =
      [Pressure.calm, :afraid, :asked].map(pressure => "{still_hidden(temper, lean, pressure)}/10")
    "{lean.name.replace("_", " ")} {tenths.join(" ")}"
  })
}

// A number in a row, counting back from its end. "8/10" is read as 8.
fn number_in(row: Str, from_end: Int) -> Int {
  words = row.words().list()
  words[words.size - from_end].trim_suffix("/10").to_int() else panic("that cell isn't a number")
}

test "a reader can work out every silence's worth from the other two tables" {
  (has_tempers, name, _) = each(models)
  piles = rows_under(has_tempers, "topic card points to tree chest worth")
  hidden = rows_under(has_tempers, "{name}still hidden calm afraid asked")
  var expected = List<Text>()
  for at, topic in Topic.all {
    var row = Text(topic.name)
    for column in [3, 2, 1] {
      var tree = 0, chest = 0
      for draw, pile_row in piles[5 * at..5 * at + 5] {
        tenths = if pile_row.contains("(a blank)") { 10 } else { number_in(hidden[draw], column) }
        tree += number_in(pile_row, 3) * tenths
        chest += number_in(pile_row, 2) * tenths
      }

      row += " " + multiplier(tree, chest)
    }

    expected.push(row)
  }

  expect rows_under(has_tempers, "{name}silence on calm afraid asked") == expected
}

test "the rule for marks is published with the tempers" {
  expect rows_under(true, "marks calm afraid asked") == [
    "card shown 3 for boaster 6 for coward 1 for haggler",
    "none shown nothing 1 for haggler nothing",
  ]
}

test "no two cards read the same, so a shown card can be looked up" {
  names = Topic.all.flat_map(topic => Lean.all.map(lean => Card { topic, lean }.text()))
  expect Set.of(names).size == 16
}

test "the stakes and the river are published" {
  rules = text(each(false, true))
  expect rules.contains("He wins 5 pearls")
  expect rules.contains("pays 1 pearl to ask a question, or swims a stroke. She wins 40")
  expect rules.contains("Each shore is 2 strokes from midstream. She has 5 moves")
}

test "the rules fit the screen" {
  expect text(each(false, true)).lines().all(line => line.size < 80)
}
