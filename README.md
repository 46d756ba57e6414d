# The Monkey's Missing Heart

A persuasion duel for the terminal, in which evidence can be hidden but not forged.

The monkey says that he left his heart in the tree. Its real place is rolled in secret, and he draws
up to four cards that tend to match it. He shows the ones that he likes. The crocodile pays to ask
about the rest, or swims for her den or the tree, and has to judge what his silence means. You play
either role. After each crossing you see the hidden cards, and how the computer's odds moved.

With `--as monkey --seed 1`, type `silent`, `silent`, `show branch`, `silent`:

      The computer's odds on the tree             chest     |      tree
      Before a word                          50%  ##########|..........
      Silent on pulse, branch, gaze, parrot  44%  #########.|..........
        she asks about pulse
      Silent on pulse                        33%  #######...|..........
        she asks about branch
      Shown: A red bundle on a high bough    76%  ##########|#####.....
        she swims for the tree
        she swims for the tree
      (Had she seen every card)              60%  ##########|##........

## Playing

    stet release -o out/monkey-heart                      # builds it
    out/monkey-heart                                      # asks for a role, and plays five crossings
    out/monkey-heart --as crocodile --crossings 3 --seed 11
    out/monkey-heart --rules                              # the card frequencies and the model of silence
    out/monkey-heart --temper secret                      # a match with tempers
    out/monkey-heart --rules --temper secret              # its rules

As the monkey, type `show pulse gaze` or `silent`. As the crocodile, type `ask pulse`, `swim den` or
`swim tree`. `help` lists the rest. You can read `help`, `rules`, `cards` and `model` before you
choose a role, too.

The monkey wins 5 pearls for reaching the tree, and then keeps the pearl that she paid for each
question, so a good card may be worth holding back. The crocodile wins 40 for choosing the shore
that goes with the heart. You win the match by earning more than the computer does in your role,
with the same deals.

### The scorecard

Type `score`, in mid-river or at an ending, to see the match so far. It costs nothing, and a
finished match prints it before the verdict.

With `--as monkey --seed 1`, type `show branch`, `silent`, Enter, `score`:

      crossing  heart  shore  your pearls  the computer's
             1  tree   tree             5               7
             2  tree   -                -               7
        in all                          5              14

The last column is what the computer wins in your place with that deal. As the crocodile, you see it
and the heart only once you've landed, since either would give his secret away. With `--temper`, the
card also has her reading in each crossing, and the marks so far.

### Tempers

With `--temper haggler`, `boaster` or `coward`, the computer's monkey has that temper's habits all
match. The haggler holds good cards back until he's asked, the boaster shows them at once, and the
coward shows them when he sees the den. `--temper secret` rolls one, and tells you at the end.

The crocodile is never told which. She takes any monkey for a haggler at first, gives marks for what
he shows and when, and in the next crossing goes by the temper with the most. So as the monkey, a
trick that worked once changes what your silence is worth. As the crocodile, you see each silence's
worth under all three tempers. `model` has the tables and the rule for marks.

The computer in your place plays its own match, where she may read it differently. So as the monkey,
you can see it win more than your hand could have, and the ending then says why.

## What's proved

The proofs are about calls that return. They don't rule out a panic.

**The cards and the turns**
- The monkey can show any card that he holds and hasn't shown, and no other. A shown card stays
  shown, and he may stay silent on any turn.
- A legal turn is played as it was read, and one that's refused changes nothing. Reading the words
  of a line is only tested.
- The crocodile pays once for each question and for nothing else. She never pays twice about one
  topic, or to ask about a card that she has seen. Any other question or stroke is allowed if it
  leaves her time to land, and refused if it doesn't.
- Each move uses up daylight, and she always has a stroke to make and time to land. A crossing's
  scores follow from the shore, the heart and the pearls paid.
- Each crossing's scores are added to the match's totals once. Moving on from an ending starts the
  next crossing, and the match ends with the last one. Printing the totals is only tested.

**The scorecard**
- Asking for it changes nothing.
- A crossing's row is recorded once, on landing, with its number, heart, shore and reading, and the
  same pearls that go into the match's totals. It never changes after that.
- In mid-river, the monkey's row has the score to beat that will be counted when he lands, and the
  crocodile's has only the number and her reading.
- The printed card is only tested: that it has every row in order, with the right sums and marks,
  and agrees with the words of each ending.

**The odds**
- Her combined odds are exactly those from counting all 625 hands, by the card frequencies and the
  table for her reading, whatever has been shown. They never reach certainty, though the chart
  rounds them to the nearest percent, which can be 0%. That the printed tables have the numbers that
  she goes by is only tested.
- A silence is counted at the hardest that he has been pressed on its topic. That's "asked" once he
  has had a turn after a question on it, or else "afraid" once he has had a turn beside the den, or
  else "calm".
- On each topic, under any reading, silence counts against him, and more so the harder he's pressed.
- The computer's monkey shows just the cards that his temper's table gives for his rolls, always
  in the order of the topics. With the same hand and rolls, he plays the same wherever his heart is.

**Tempers and readings**
- The computer's monkey keeps one temper all match. It's the one that was named, or a haggler
  without `--temper`.
- Her reading is the temper that she takes him for, and it lasts a whole crossing. It's haggler at
  first, and always is without `--temper`.
- With `--temper`, each topic's marks are added once, on landing. Her next reading is the temper
  with the most marks. In a tie she keeps her reading if she can, and else prefers haggler, then
  boaster. Which marks a topic earns is only tested.
- Two matches with the same cards shown and moves made give her the same marks and readings,
  whatever the tempers, the hearts and the cards kept back.

**The secrets**
- The computer's crocodile picks each move from what's public, which depends only on the cards shown
  and the moves made. Any move that she picks is legal.
- The score to beat comes from the computer's own match, with the same role, deal and temper, and
  its own marks. It plays both sides just as it does against a player, so its crocodile can't peek
  there either. Given the deals, nothing that the player does changes that score.
- In mid-river, a player who is the crocodile learns nothing of the seed, the temper, the heart or
  the hidden cards, beyond the cards that he shows and what earlier endings told her. That holds
  whatever she types, `score` included, until she lands or quits.
- In either role, the seed isn't told until the player quits or the last crossing is over. Before
  that, it affects a reply only through the deals so far and a secret temper.
- A secret temper isn't told until then either, though the cards that he shows and the score to beat
  can hint at it.
- The marks and the reading in the computer's own match affect a reply only through the score to
  beat. So hindsight can say that she read it differently there, but never names that reading.
- A deal depends only on the seed and the crossing's number. One part of that is only tested: that
  her reading has no effect on it. So is that the deals differ.

The proofs about what a player reads are in src/session_secrecy.stet. They cover the text of each
reply, and not how long it takes. Printing that text, and all else in src/main.stet, is only tested.

## What's only tested

- The heart, the cards and the computer monkey's rolls come at the published rates. No draw or roll
  says anything about another, beyond what the heart does, and no crossing's about a later one's.
- Each game without `--seed` gets a new seed of up to 19 digits, and the deals use all of it. A
  match that's finished or left prints it on the last line and nowhere else. With the same role and
  lines, the options in that hint play the same whole match again.
- A secret temper is each of the three a third of the time, and says nothing about any deal. It's
  told just before the hint, and naming it plays the same match.
- However a crossing with a full hand goes, it earns the marks that a plain model of the rule gives.
- Every row of the published tables has the numbers that the game plays by.
- In every position and under each reading, the computer's crocodile finds a move, which wins the
  most pearls on average by a plain model, and is the quickest that does. Over 40,000 crossings with
  each temper, read rightly, her odds and her expected winnings match what happens.
- The screen: reading commands, the boards, the story, the printed totals and marks, the chart, the
  monkey's hindsight, and that no percentage is shown in mid-river.
- With tempers, hindsight names her reading. It says why just when the computer won more than its
  best.
- A finished match prints its scorecard once, and one that's left prints none.
- No way of playing any of the 625 hands, under any reading, makes the referee or the computer's
  crocodile panic.
- The game's lines and those of `--help` fit 80 columns.
- The chart and the scorecard above are what their games print.
- The exit codes for a failed read, a full disk and a closed pipe.

## What's checked at build time and at run time

- The limits in package.stet say which modules may call the deal's functions, or ask for the
  combined odds. The board's module can't ask for those odds. They don't stop a module that's handed
  a deal from reading it.
- The referee checks every turn as it's made, the computer's included. The game panics if one of
  the computer's is refused, or if its crocodile finds no move.
