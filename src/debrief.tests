import ./deal { Deal }
import ./monkey
import ./river { Move }

test "the secrets and the changing odds are laid out" {
  deal = Deal {
    heart: :chest,
    draws: [:strong_tree, none, :strong_chest, :mild_chest],
    nerves: [0; 4],
  }

  var crossing = Crossing.new(deal)
  crossing.show([])
  crossing.move(:ask(:gaze))
  crossing.show([Card { topic: :pulse, lean: :strong_tree }])
  for _ in 0..2 {
    crossing.move(:swim(:tree))
    if crossing.turn == :monkey { crossing.show([]) }
  }

  expect text(crossing) == """
    The heart was in his chest. He kept back:
      gaze    A peek down at his own chest  strong chest
      parrot  Polly has her doubts          mild chest

      The computer's odds on the tree             chest     |      tree
      Before a word                          50%  ##########|..........
      Silent on pulse, branch, gaze, parrot  44%  #########.|..........
        she asks about gaze
      Shown: No beat at his wrist            71%  ##########|####......
      Silent on gaze                         61%  ##########|##........
        she swims for the tree
        she swims for the tree
      (Had she seen every card)              31%  ######....|..........

    """
}

test "at each of her moves, the chart's latest odds are the ones that she had" (
  deal: Deal,
  tries: List<Move>,
) {
  var crossing = Crossing.new(deal)
  for move in tries {
    if crossing.turn == :monkey { crossing.show(monkey.choose(deal, crossing.view)) }
    expect beats(crossing).filter_map(beat => beat.odds).last() == crossing.view.odds()
    crossing.move(move) catch _ {}
  }
}

test "a bar can be empty or full" {
  expect bar(0) == "..........|.........."
  expect bar(100) == "##########|##########"
}
