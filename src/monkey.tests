import ./cards { Topic }
import ./crossing { Crossing }
import ./river { Move }

// Of his ten possible nerves, the number with which a gaze card is still hidden after these moves.
fn times_hidden(lean: Lean, moves: [Move]) -> Int {
  var hidden = 0
  for nerve in 0..10 {
    deal = Deal { heart: :tree, draws: [none, none, lean, none], nerves: [0, 0, nerve, 0] }
    var crossing = Crossing.new(deal)
    crossing.show(choose(deal, crossing.view))
    for move in moves {
      if crossing.view.refusal(move) == :already_shown { break }
      crossing.move(move)
      crossing.show(choose(deal, crossing.view))
    }

    if crossing.view.clue(:gaze) is :silent(_) { hidden += 1 }
  }

  hidden
}

test "he hides each kind of card at just the published rates" {
  (lean, calm, afraid, asked) = each(
    (Lean.strong_tree, 8, 6, 1),
    (Lean.mild_tree, 8, 7, 1),
    (Lean.mild_chest, 10, 10, 3),
    (Lean.strong_chest, 10, 10, 9),
  )
  expect times_hidden(lean, []) == calm
  expect times_hidden(lean, [:ask(:pulse), :swim(:tree)]) == calm
  expect times_hidden(lean, [:swim(:den)]) == afraid
  expect times_hidden(lean, [:swim(:den), :ask(:pulse), :swim(:tree)]) == afraid
  expect times_hidden(lean, [:ask(:gaze)]) == asked
  expect times_hidden(lean, [:swim(:den), :ask(:gaze), :swim(:tree)]) == asked
}
