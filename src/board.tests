import ./cards { Lean, Place }
import ./crossing { Crossing }
import ./river { Move }
import ./screen { squeezed }
import ./silence { Pressure, still_hidden }

// The monkey shows the picked cards that he can, and then she tries a move.
data Round { picks: [Bool; 4], move: Move }

// The crossing as it stands before each turn.
fn turns_of(deal: Deal, reading: Temper, rounds: [Round]) -> List<Crossing> {
  var crossing = Crossing.new(deal, reading), turns = List<Crossing>()
  for round in rounds {
    if crossing.turn == :monkey {
      turns.push(crossing)
      crossing.show(deal.hand().filter(card => {
        round.picks[Int(card.topic)] and crossing.view.clue(card.topic) is :silent(_)
      }))
    }

    if crossing.turn is none { break }
    turns.push(crossing)
    crossing.move(round.move) catch _ {}
  }

  turns
}

// A board's last four rows, with one space between words.
fn topic_rows(board: Str) -> List<Text> {
  squeezed(board.trim_end()).lines().last_items(4).map(row => Text(row))
}

fn multiplier(weigh: fn(Place) -> Int) -> Text {
  "x{(F64(weigh(:tree)) / F64(weigh(:chest))).to_fixed(2)}"
}

fn card_worth(card: Card) -> Text { multiplier(heart => card.copies(heart)) }

fn silence_worth(reading: Temper, topic: Topic, pressure: Pressure) -> Text {
  multiplier(heart => {
    10 * topic.blanks(heart) + Lean.all.sum(
      lean => Card { topic, lean }.copies(heart) * still_hidden(reading, lean, pressure)
    )
  })
}

test "the crocodile's board has each shown card and each silence, at its published worth" (
  deal: Deal,
  reading: Temper,
  has_tempers: Bool,
  rounds: List<Round>,
) {
  for crossing in turns_of(deal, reading, rounds).filter(crossing => crossing.turn == :crocodile) {
    expected = Topic.all.map(topic => match crossing.view.clue(topic) {
      :shown(_) => {
        card = deal.card_on(topic) else panic("no card is forged")
        "{topic.name} {card.text()} {card_worth(card)}"
      }
      :silent(pressure) => {
        known: Text = if pressure is :calm { "silent" } else { "silent, though {pressure.name}" }
        columns: List<Temper> = if has_tempers {
          [reading, :haggler, :boaster, :coward]
        } else {
          [reading]
        }

        worths = columns.map(temper => silence_worth(temper, topic, pressure))
        "{topic.name} ({known}) {worths.join(" ")}"
      }
    })

    expect topic_rows(crocodile_board(crossing.view, crossing.pearls_paid, has_tempers)) == expected
  }
}

test "the monkey's board has his hand, and what she will count if he stays silent" (
  deal: Deal,
  reading: Temper,
  has_tempers: Bool,
  rounds: List<Round>,
) {
  for crossing in turns_of(deal, reading, rounds).filter(crossing => crossing.turn == :monkey) {
    var silent = copy crossing
    silent.show([])
    expected = Topic.all.map(topic => {
      held: Text = match deal.card_on(topic) {
        some(card) => "{card.text()} {card_worth(card)}"
        none => "(a blank) -"
      }

      if_silent: Text = match silent.view.clue(topic) {
        :shown(_) => "- shown"
        :silent(:calm) => silence_worth(reading, topic, :calm)
        :silent(pressure) => "{silence_worth(reading, topic, pressure)} {pressure.name}"
      }

      "{topic.name} {held} {if_silent}"
    })

    expect topic_rows(monkey_board(deal, crossing.view, crossing.pearls_paid, has_tempers))
      == expected
  }
}

test "with tempers, both boards name her reading, and fit the screen with the longest card" {
  deal = Deal { heart: :tree, draws: [none, :strong_chest, none, none], nerves: [0; 4] }
  view = View.start(each(Temper.all)).after_showing(deal.hand())
  for board in [monkey_board(deal, view, 0, true), crocodile_board(view, 0, true)] {
    expect board.contains(" for a {view.reading.name}.\n")
    expect board.lines().all(line => line.size < 80)
  }
}

test "the river shows which shore they're beside" {
  start = View.start(:haggler)
  expect river(start.after_move(:swim(:den)), 0)
    == "  DEN |~~=@=~~~~~.~~~~~~.~~~| TREE   4 moves till dark, 0 pearls paid\n"
  expect river(start.after_move(:swim(:tree)), 1)
    == "  DEN |~~~.~~~~~~.~~~~~=@=~~| TREE   4 moves till dark, 1 pearl paid\n"
}
