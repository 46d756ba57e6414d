import ./cards { Topic }
import ./crossing { Crossing }
import ./river { Move }

// Of his ten possible nerves, the number with which a gaze card is still hidden after these moves.
fn times_hidden(temper: Temper, reading: Temper, lean: Lean, moves: [Move]) -> Int {
  var hidden = 0
  for nerve in 0..10 {
    deal = Deal { heart: :tree, draws: [none, none, lean, none], nerves: [0, 0, nerve, 0] }
    var crossing = Crossing.new(deal, reading)
    crossing.show(choose(deal, temper, crossing.view))
    for move in moves {
      if crossing.view.refusal(move) == :already_shown { break }
      crossing.move(move)
      crossing.show(choose(deal, temper, crossing.view))
    }

    if crossing.view.clue(:gaze) is :silent(_) { hidden += 1 }
  }

  hidden
}

test "each temper hides each kind of card at just the published rates, whatever her reading" {
  reading = each(Temper.all)
  (temper, lean, calm, afraid, asked) = each(
    (Temper.haggler, Lean.strong_tree, 8, 6, 1),
    (Temper.haggler, Lean.mild_tree, 8, 7, 1),
    (Temper.haggler, Lean.mild_chest, 10, 10, 3),
    (Temper.haggler, Lean.strong_chest, 10, 10, 9),
    (Temper.boaster, Lean.strong_tree, 3, 2, 1),
    (Temper.boaster, Lean.mild_tree, 3, 3, 1),
    (Temper.boaster, Lean.mild_chest, 10, 10, 3),
    (Temper.boaster, Lean.strong_chest, 10, 10, 9),
    (Temper.coward, Lean.strong_tree, 9, 1, 1),
    (Temper.coward, Lean.mild_tree, 9, 2, 1),
    (Temper.coward, Lean.mild_chest, 10, 10, 9),
    (Temper.coward, Lean.strong_chest, 10, 10, 10),
  )
  expect times_hidden(temper, reading, lean, []) == calm
  expect times_hidden(temper, reading, lean, [:ask(:pulse), :swim(:tree)]) == calm
  expect times_hidden(temper, reading, lean, [:swim(:den)]) == afraid
  expect times_hidden(temper, reading, lean, [:swim(:den), :ask(:pulse), :swim(:tree)]) == afraid
  expect times_hidden(temper, reading, lean, [:ask(:gaze)]) == asked
  expect times_hidden(temper, reading, lean, [:swim(:den), :ask(:gaze), :swim(:tree)]) == asked
}
