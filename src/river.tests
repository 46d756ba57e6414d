// Makes the moves against a monkey who never shows a card.
fn after_silence(moves: [Move]) -> View {
  var view = View.start(:haggler).after_showing([])
  for move in moves { view = view.after_move(move).after_showing([]) }
  view
}

test "two strokes reach a shore" {
  expect after_silence([:swim(:den)]).shore() is none
  expect after_silence([:swim(:den), :swim(:den)]).shore() == :den
  expect after_silence([:swim(:tree), :swim(:tree)]).shore() == :tree
  expect after_silence([:swim(:tree), :swim(:tree)]).legal_moves() == []
}

test "there's time for three questions, and not for a fourth" {
  view = after_silence([:ask(:pulse), :ask(:branch), :ask(:gaze)])
  expect view.refusal(:ask(:parrot)) == :too_late
  expect view.legal_moves() == [:swim(:den), :swim(:tree)]
}

test "she can turn back only while there's time to land" {
  expect after_silence([:ask(:pulse), :swim(:den)]).refusal(:swim(:tree)) is none
  expect after_silence([:ask(:pulse), :ask(:gaze), :swim(:den)]).refusal(:swim(:tree)) == :too_late
}

test "she can't pay for a question that would tell her nothing new" {
  expect after_silence([:ask(:pulse)]).refusal(:ask(:pulse)) == :already_asked
  view = View.start(:haggler).after_showing([Card { topic: :gaze, lean: :mild_tree }])
  expect view.refusal(:ask(:gaze)) == :already_shown
}

test "a question presses one topic, the den presses all, and neither is forgotten" {
  calm = Clue.silent(:calm)
  afraid = Clue.silent(:afraid)
  expect after_silence([:swim(:tree)]).clues == [calm; 4]
  expect after_silence([:ask(:branch)]).clues == [calm, :silent(:asked), calm, calm]
  expect after_silence([:ask(:branch), :swim(:den), :swim(:tree)]).clues
    == [afraid, :silent(:asked), afraid, afraid]
}

test "a question doesn't move the odds until he has had his turn" {
  before = after_silence([])
  expect before.after_move(:ask(:pulse)).odds() == before.odds()
}

test "a card that's shown late takes the place of his silence" {
  card = Card { topic: :pulse, lean: :strong_tree }
  late = after_silence([:ask(:pulse)]).after_move(:swim(:tree)).after_showing([card])
  expect late.clues == View.start(:haggler).after_showing([card]).clues
}
