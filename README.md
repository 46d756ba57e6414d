# The Monkey's Missing Heart

A persuasion duel for the terminal, in which evidence can be hidden but not forged.

The monkey says that he left his heart in the tree. Its real place is rolled in secret, and he draws
up to four cards that tend to match it. He shows the ones that he likes. The crocodile pays to ask
about the rest, or swims for her den or the tree, and has to judge what his silence means. You play
either role. After each crossing you see the hidden cards, and how the computer's odds moved:

      The computer's odds on the tree             chest     |      tree
      Before a word                          50%  ##########|..........
      Silent on pulse, branch, gaze, parrot  44%  #########.|..........
        she asks about gaze
      Shown: No beat at his wrist            71%  ##########|####......
      Silent on gaze                         61%  ##########|##........

## Playing

    stet release -o out/monkey-heart                      # builds it
    out/monkey-heart                                      # asks for a role, and plays five crossings
    out/monkey-heart --as crocodile --crossings 3 --seed 11
    out/monkey-heart --rules                              # the card frequencies and the model of silence

As the monkey, type `show pulse gaze` or `silent`. As the crocodile, type `ask pulse`, `swim den` or
`swim tree`. `help` lists the rest.

The monkey wins 5 pearls for reaching the tree, and then keeps the pearl that she paid for each
question, so a good card may be worth holding back. The crocodile wins 40 for choosing the shore
that goes with the heart. You win the match by earning more than the computer does in your role,
with the same deals.

## What's proved

- The monkey can show any card that he holds and hasn't shown, and no other. A shown card stays
  shown, and he may stay silent on any turn.
- What's public about a crossing depends only on the cards shown and the moves made, and never on
  the heart or the hidden cards. That's all that the computer's crocodile is given.
- On each topic, the weight of a card or a silence follows from the card frequencies and the model
  of silence. Silence counts against him, and more so the harder he's pressed. The exact odds never
  reach certainty. Combining the four topics is only tested.
- The crocodile pays for each question and for nothing else, and a refused move changes nothing in
  the crossing.
- Each move uses up daylight, and she always has a stroke to make and time to land.

## What's only tested

- The combined odds equal those from counting all 625 hands, for every set of cards and silences.
- The heart, the cards and the computer monkey's silences come at the published rates.
- The computer's crocodile has a legal move in every position, which the referee also checks at run
  time. Over 40,000 crossings, her odds and her expected winnings match what happens.
- The screen: reading commands, the scores, the chart, the monkey's hindsight, and that a player who
  is the crocodile reads nothing that depends on the secrets before landing.
