import ./cards { Place }
import ./river { Shore }

const no_beat = Card { topic: :pulse, lean: :strong_tree }
const doubts = Card { topic: :parrot, lean: :mild_chest }

fn start(heart: Place = :tree) -> Crossing {
  Crossing.new(
    Deal { heart, draws: [:strong_tree, none, none, :mild_chest], nerves: [0; 4] },
    :haggler,
  )
}

test "a forged card is refused, along with the real one beside it" {
  var crossing = start()
  forged =
    each(Card { topic: :parrot, lean: :strong_tree }, Card { topic: :gaze, lean: :mild_tree })
  expect crossing.show([no_beat, forged]) fails BadShow.not_held
  expect crossing.view == View.start(:haggler)
}

test "a card can't be counted twice" {
  var crossing = start()
  crossing.show([no_beat, no_beat])
  expect crossing.view == View.start(:haggler).after_showing([no_beat])
  crossing.move(:ask(:gaze))
  expect crossing.show([no_beat]) fails BadShow.already_shown
}

test "he may answer a question with a card on another topic" {
  var crossing = start()
  crossing.show([])
  crossing.move(:ask(:pulse))
  crossing.show([doubts])
  expect crossing.view.clue(:pulse) == :silent(:asked)
  expect crossing.view.clue(:parrot) == :shown(:mild_chest)
}

test "they take turns, and the monkey is first" {
  var crossing = start()
  expect crossing.move(:swim(:den)) fails OutOfTurn {}
  crossing.show([])
  expect crossing.show([no_beat]) fails OutOfTurn {}
}

// The monkey's and the crocodile's scores, after she asks two questions.
fn scores(heart: Place, shore: Shore) -> (Int?, Int?) {
  var crossing = start(heart)
  for move in [Move.ask(:pulse), :ask(:gaze), :swim(shore), :swim(shore)] {
    expect crossing.score(:monkey) is none
    crossing.show([])
    crossing.move(move)
  }

  (crossing.score(:monkey), crossing.score(:crocodile))
}

test "the four endings are scored" {
  expect scores(:tree, :tree) == (7, 38)
  expect scores(:chest, :tree) == (7, -2)
  expect scores(:tree, :den) == (0, -2)
  expect scores(:chest, :den) == (0, 38)
}

test "whatever she tries, she makes five moves at most, and can always land" (
  deal: Deal,
  tries: List<Move>,
) {
  var crossing = Crossing.new(deal, :haggler), made = 0
  landing = List.filled(5, Move.swim(:den)) + List.filled(5, Move.swim(:tree))
  for move in tries + landing {
    if crossing.turn == :monkey { crossing.show([]) }
    crossing.move(move) catch _ { continue }
    made += 1
  }

  expect made <= 5
  expect crossing.view.shore() is not none
}
