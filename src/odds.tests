const unheard: Clue = :silent(:unheard)

test "the odds start even" {
  expect of_clues(each(Temper.all), [unheard; 4]).percent() == 50
}

test "a shown card counts for its two frequencies" {
  reading = each(Temper.all)

  // "No beat at his wrist" is 6 to 2, and "Polly saw him pack it" is 1 to 6.
  expect of_clues(reading, [:shown(:strong_tree), unheard, unheard, unheard]).percent() == 75
  expect of_clues(reading, [:shown(:strong_tree), unheard, unheard, :shown(:strong_chest)])
      .percent()
    == 33
}

test "silence on a question, worked by hand" {
  tree = 6 * 1 + 6 * 1 + 4 * 3 + 2 * 9 + 2 * 10
  chest = 2 * 1 + 4 * 1 + 5 * 3 + 7 * 9 + 2 * 10
  expect of_clue(:haggler, :pulse, :silent(:asked)) == Odds { tree, chest }
  expect of_clue(:haggler, :pulse, :silent(:asked)).factor() == "x0.60"
}

test "percentages round to the nearest" {
  expect Odds { tree: 2, chest: 1 }.percent() == 67
  expect Odds { tree: 1, chest: 2 }.percent() == 33
  expect Odds { tree: 1, chest: 7 }.percent() == 13
}

// The published numbers, written out again, so that this model shares nothing with the code. The
// columns are the four leans and then the blank.
const tree_piles = [[6, 6, 4, 2, 2], [6, 3, 2, 1, 8], [4, 8, 6, 1, 1], [8, 4, 3, 1, 4]]
const chest_piles = [[2, 4, 5, 7, 2], [1, 2, 3, 6, 8], [1, 6, 7, 5, 1], [3, 3, 4, 6, 4]]

// A line for each of the haggler, the boaster and the coward, with a row for each pressure.
const hidden_tenths = [
  [[10, 10, 10, 10, 10], [8, 8, 10, 10, 10], [6, 7, 10, 10, 10], [1, 1, 3, 9, 10]],
  [[10, 10, 10, 10, 10], [3, 3, 10, 10, 10], [2, 3, 10, 10, 10], [1, 1, 3, 9, 10]],
  [[10, 10, 10, 10, 10], [9, 9, 10, 10, 10], [1, 2, 10, 10, 10], [1, 1, 9, 10, 10]],
]

// Bayes' rule the long way: adds up how well each of the 625 hands explains all of the clues.
fn weigh_every_hand(reading: Temper, clues: Clues, piles: [[Int; 5]; 4]) -> Int {
  var total = 0
  for hand in 0..625 {
    var weight = 1, rest = hand
    for topic, clue in clues {
      draw = rest % 5
      rest /= 5
      weight *= piles[topic][draw] * match clue {
        :shown(lean) => if Int(lean) == draw { 1 } else { 0 }
        :silent(pressure) => hidden_tenths[Int(reading)][Int(pressure)][draw]
      }
    }

    total += weight
  }

  total
}

fn every_clue() -> List<Clue> {
  Lean.all.map(lean => Clue.shown(lean)) + Pressure.all.map(pressure => Clue.silent(pressure))
}

test "for every reading and set of clues, the odds are those that counting every hand gives" {
  reading = each(Temper.all)
  for pulse in every_clue() {
    for branch in every_clue() {
      for gaze in every_clue() {
        for parrot in every_clue() {
          clues = [pulse, branch, gaze, parrot]
          expect of_clues(reading, clues) == Odds {
            tree: weigh_every_hand(reading, clues, tree_piles),
            chest: weigh_every_hand(reading, clues, chest_piles),
          }
        }
      }
    }
  }
}
