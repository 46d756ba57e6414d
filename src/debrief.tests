import ./deal { Deal }
import ./monkey
import ./river { Move }
import ./silence { Temper }

test "the secrets and the changing odds are laid out" {
  deal = Deal {
    heart: :chest,
    draws: [:strong_tree, none, :strong_chest, :mild_chest],
    nerves: [0; 4],
  }

  var crossing = Crossing.new(deal, :haggler)
  crossing.show([])
  crossing.move(:ask(:gaze))
  crossing.show([Card { topic: :pulse, lean: :strong_tree }])
  for _ in 0..2 {
    crossing.move(:swim(:tree))
    if crossing.turn == :monkey { crossing.show([]) }
  }

  expect text(crossing) == """
    The heart was in his chest. He kept back:
      gaze    A peek down at his own chest  strong chest
      parrot  Polly has her doubts          mild chest

      The computer's odds on the tree             chest     |      tree
      Before a word                          50%  ##########|..........
      Silent on pulse, branch, gaze, parrot  44%  #########.|..........
        she asks about gaze
      Shown: No beat at his wrist            71%  ##########|####......
      Silent on gaze                         61%  ##########|##........
        she swims for the tree
        she swims for the tree
      (Had she seen every card)              31%  ######....|..........

    """
}

test "cards that are shown together move the odds one at a time" {
  deal = Deal { heart: :tree, draws: [:strong_tree, :mild_tree, none, none], nerves: [0; 4] }
  var crossing = Crossing.new(deal, :haggler)
  for shown in [deal.hand(), []] {
    crossing.show(shown)
    crossing.move(:swim(:tree))
  }

  // The cards make it 3 to 1 and then 4.5 to 1, and the silences multiply that by 0.95 and 0.94.
  expect text(crossing) == """
    The heart was in the tree, and he kept no card back.

      The computer's odds on the tree        chest     |      tree
      Before a word                     50%  ##########|..........
      Shown: No beat at his wrist       75%  ##########|#####.....
      Shown: A frayed string on a twig  82%  ##########|######....
      Silent on gaze, parrot            80%  ##########|######....
        she swims for the tree
        she swims for the tree
      (Had she seen every card)         82%  ##########|######....

    """
}

test "at each of her moves, the chart's latest odds are the ones that she had" (
  deal: Deal,
  temper: Temper,
  reading: Temper,
  tries: List<Move>,
) {
  var crossing = Crossing.new(deal, reading)
  for move in tries {
    if crossing.turn == :monkey { crossing.show(monkey.choose(deal, temper, crossing.view)) }
    expect beats(crossing).filter_map(beat => beat.odds).last() == crossing.view.odds()
    crossing.move(move) catch _ {}
  }
}

test "a card that's shown after a silence is charted by her reading too" {
  deal = Deal { heart: :tree, draws: [none, none, none, :strong_tree], nerves: [0; 4] }
  var crossing = Crossing.new(deal, :boaster)
  crossing.show([])
  crossing.move(:swim(:den))
  crossing.show(deal.hand())

  // The card's x2.67 takes the place of one of the silences, beside x0.73, x0.77 and x0.77.
  expect beats(crossing).filter_map(beat => beat.odds?.percent()) == [50, 24, 54, 51]
}

test "each topic's marks are laid out, with her next reading unless the match is over" {
  deal = Deal { heart: :tree, draws: [:mild_tree; 4], nerves: [0; 4] }
  var crossing = Crossing.new(deal, :haggler)
  turns: List<(List<Topic>, Move)> = [
    ([:pulse], :ask(:parrot)),
    ([], :swim(:den)),
    ([:branch], :swim(:den)),
  ]
  for (topics, move) in turns {
    crossing.show(deal.cards_on(topics))
    crossing.move(move)
  }

  memory = Memory.new().after(crossing.steps)
  last = lesson(crossing.steps, memory, is_last: true)
  expect last == """
              what he did         marks
      pulse   shown when calm     3 for boaster
      branch  shown when afraid   6 for coward
      gaze    silent when afraid  1 for haggler
      parrot  silent when asked   nothing

    Marks in all: haggler 1, boaster 3, coward 6.

    """
  expect lesson(crossing.steps, memory, is_last: false)
    == "{last}In the next crossing she takes him for a coward.\n"
}

test "a bar can be empty or full" {
  expect bar(0) == "..........|.........."
  expect bar(100) == "##########|##########"
}
