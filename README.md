# The Monkey's Missing Heart

This is a persuasion game for the terminal, in which evidence can be hidden but not forged. It's
about working out what someone's silence means.

A crocodile is carrying a monkey across a river, and she wants his heart. He says that he left it in
the tree. The game secretly puts it in the tree or in his chest, and deals him up to four cards that
tend to point to the truth. He shows the ones that he likes. She pays a pearl to ask about one of
the four topics, or swims toward her den or the tree. You play either role against the computer.
After each crossing you see the hidden cards, and how the computer's odds changed.

## Play a first crossing

You need the Stet toolchain. From this folder, build the game and start it:

    stet release -o out/monkey-heart
    out/monkey-heart --as monkey --seed 1

A seed fixes the deals, so you'll see just what's shown here. Your heart really is in the tree, and
you have to make her believe it. With `--as monkey --seed 1`, type `silent`:

              your hand                     if shown  if silent
      pulse   A hammering under his ribs       x0.29      x0.60  asked
      branch  A red bundle on a high bough     x6.00      x0.94
      gaze    A nervous look at her teeth      x0.86      x0.95
      parrot  (a blank)                            -      x0.94

She has paid to ask about your pulse. Each number multiplies her odds on the tree, so only your
branch card helps you. Make her pay once more before you show it. Here's the whole crossing,
counting the line that you've typed already.

With `--as monkey --seed 1`, type `silent`, `silent`, `show branch`, `silent`:

      The computer's odds on the tree             chest     |      tree
      Before a word                          50%  ##########|..........
      Silent on pulse, branch, gaze, parrot  44%  #########.|..........
        she asks about pulse
      Silent on pulse                        33%  #######...|..........
        she asks about branch
      Shown: A red bundle on a high bough    76%  ##########|#####.....
        she swims for the tree
        she swims for the tree
      (Had she seen every card)              60%  ##########|##........

She takes you to the tree, and you win 7 pearls. Press Enter for the next crossing, or type `quit`.

## Play a match

Without options, the game asks for your role and plays five crossings. `--crossings N` changes that
number, and `--rules` prints the full rules with the tables that the game plays by. As the monkey,
type `show pulse gaze` or `silent`. As the crocodile, type `ask pulse`, `swim den` or `swim tree`.
`help` lists the other commands.

The monkey wins 5 pearls for reaching the tree, and then keeps what she paid him. The crocodile wins
40 for choosing the shore that goes with the heart. The computer also plays your role in a match of
its own, with the same deals. What it wins there is *the score to beat*, and you win by earning
more.

Type `score` at any point in a match to see the scorecard, which costs nothing. With
`--as monkey --seed 1`, type `show branch`, `silent`, Enter, `score`:

      crossing  heart  shore  your pearls  the computer's
             1  tree   tree             5               7
             2  tree   -                -               7
        in all                          5              14

The crocodile sees the heart and the last column only once she has landed, since either would give
his secret away.

`--temper` gives the computer's monkey one set of habits, or *temper*, for the whole match. A
`haggler` holds good cards back until he's asked, a `boaster` shows them at once, and a `coward`
shows them when he sees the den. `--temper secret` picks one at random, and tells you at the end.
The crocodile is never told which. She gives each temper *marks* for what the monkey shows and when,
and in the next crossing she takes him for the one with the most. That guess is her *reading*, and
it sets what his silence is worth. Without the option, he's a haggler and she takes him for one.

## What's proved

The compiler proves these rules for every game. The proofs are about calls that return, so they
don't rule out a panic, which stops the game.

**The monkey can show only cards that he holds, and may always stay silent.** He can show any card
that he holds and hasn't shown, and it then stays shown. A legal turn is played as it was
understood, and a refused one changes nothing. Understanding the words of a line is only tested.

**The crocodile's odds follow from the card frequencies and her model of silence.** They're exactly
what counting all 625 possible hands gives under her reading. A silence always counts against him.
It counts for more once he has been beside the den, and most once he has been asked about that
topic. Her odds never reach certainty, though the chart's rounding can show 0%. That the printed
tables have the numbers that she goes by is only tested.

**She never looks at the heart or the hidden cards.** The computer's crocodile picks a legal move
from the cards shown and the moves made, in its own match too. Her marks and readings depend on
nothing else either. A player who is the crocodile learns nothing of the heart, the hidden cards,
the seed or the temper until she lands or quits, beyond the cards that he shows and what earlier
endings told her.

These smaller rules are proved too.
- She pays once for each question and for nothing else, and never about a topic that she has asked
  about or seen. Any other move is allowed just when it leaves her time to land, and she always has
  one. The pearls follow from the shore, the heart and what she paid.
- The computer's monkey keeps the temper that was named. Each deal has a random number for each
  card, and he shows just the cards that his temper's table gives for those numbers, in a fixed
  order. With the same cards and numbers, he plays the same wherever his heart is.
- Each crossing's pearls, marks and scorecard row are recorded once, on landing, and the row never
  changes. The crossings follow in order, and the match ends with the last. Which marks a topic
  earns is only tested.
- A reading lasts a whole crossing. It's haggler at first, and then the temper with the most marks,
  with ties settled as the rules say.
- Given the deals, nothing that you do changes the score to beat. The marks and the reading in the
  computer's own match show only through that score.
- Asking for the scorecard changes nothing. In mid-river, the monkey's row has the true score to
  beat, and the crocodile's has nothing of the deal. The printed card and totals are only tested.
- The seed and a secret temper aren't told until you quit or finish. Before then, the seed shows
  only through the deals so far and that temper, which his cards and the score to beat can hint at.
- A deal depends only on the seed and the crossing's number. That her reading has no effect on it is
  only tested, and so is that the deals differ.

The proofs about what a player is told cover the text of each reply, and not how long it takes.
Printing that text, and all else in src/main.stet, is only tested.

Two more checks aren't proofs. The limits in package.stet say which modules may call a deal's
functions or ask for her combined odds, though they don't stop a module that's handed a deal from
reading it. And each turn is checked as it's made, so the game panics if the computer makes an
illegal one or finds no move.

## What's only tested

- Hearts, cards, the monkey's random numbers and secret tempers come at the published rates. They're
  independent of each other, except that the cards follow the heart.
- The computer's crocodile makes the move that wins the most on average, in every position. When she
  reads him rightly, her odds match what happens over 40,000 crossings with each temper.
- No way of playing any of the 625 hands makes the rules or the computer's crocodile panic.
- Each game without `--seed` gets a new one, and the options on its last line play it again.
- The screens say what happened, hide her odds in mid-river, and fit 80 columns. That includes the
  advice to a monkey on what his hand could have won, and the three screens above.
- A failed read, a full disk and a closed pipe give their exit codes.

To check it all, run `stet prove --thorough`, and then `stet test --thorough --scripts`. A module's
tests are beside it, as src/marks.tests is, and a file such as src/marks_in_play.tests tests the
same subject through whole matches. The options and the replay hint are tested in src/main.tests.
