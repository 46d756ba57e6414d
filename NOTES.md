# Notes

## Rules that must always hold
1. The monkey can't show a card that he doesn't hold, and a card that's shown stays shown.
2. The monkey may always stay silent.
3. The crocodile's odds are exactly what the published card frequencies and her reading's published
   table give, however the monkey plays. A reading lasts a whole crossing.
4. The crocodile, whether computer or player, learns nothing of the heart or the hidden cards until
   the crossing is over. The computer's odds are hidden until then too.
5. The heart is rolled, the cards are drawn, and the computer's monkey keeps quiet, at the published
   rates. He plays by one temper's table all match.
6. The crocodile pays once for each question and for nothing else. A move that's refused changes
   nothing.
7. Every crossing ends on a shore.
8. Her reading depends only on the cards shown and the moves made in earlier crossings: never on the
   real temper, a heart or a card kept back, even once it's revealed.
9. Asking for the scorecard changes nothing, and costs no move or pearl.
10. A finished crossing's row on the scorecard agrees with its ending, and never changes.
11. Hindsight never gives a best below the computer's pearls without saying why. The marks and the
    reading in the computer's own match are never printed.
12. The replay hint's options, with the same role and the same lines typed, play the same whole
    match.
13. No line of the game's screens or of `--help` passes 80 columns. The message for a wrong
    option may.

## Other rules
`--rules` prints the rest of the game's rules, from the tables that it plays by. Only with `--temper`
does it add the three tempers and the rule for marks.
- A card proves only that he drew it. Every card is in both decks, so none settles where the heart is.
- The computer's crocodile makes the move that wins her the most pearls on average under her reading,
  in that crossing alone. In a tie she takes the plan with fewer moves. If that ties too, she swims
  before she asks, and for the den before the tree.
- She can't ask about a topic whose card is shown. Her score can be negative.
- A line with any mistake in it is refused whole. An empty line is never taken for silence.
- At the question about roles, `help`, `?`, `rules`, `cards` and `model` print what they do in play,
  and it's asked again. Any other line but a role or `quit` only brings it back.
- The end of the input is the same as `quit`, and exits with 0. A match that's left has no verdict.
- Input that can't be read ends the game with 1, and a closed pipe with 141. If its output can't be
  written, as on a full disk, it plays on, and then says so and exits with 101.
- A line may be of any length, and takes memory in proportion.
- The deals depend only on the seed, which is printed when the match is finished or left, and not
  before. No crossing's deal says anything about another's.
- The replay hint gives `--seed`, then `--crossings` with the whole length unless that's five, then
  any `--temper`, and no role. If it would pass 80 columns, the options go on a line of their own.
- A game that's killed, or whose input can't be read, tells neither its seed nor a secret temper.
- Without `--seed`, each game draws a new seed of up to 19 digits. With nine digits, a search could
  find it from four crossings' endings, and so give away the fifth.
- After a crossing, a player who is the monkey is told the most that his hand could have won.
- Percentages and worths are rounded only for printing, so the chart can say 0%.
- Only her combined odds are hidden in mid-river. Both boards give each topic's worth.

### The scorecard
- `score` is typed in full, in any case of letters. It works in either role, in mid-river or at an
  ending, and the prompt follows it.
- It has a row for each crossing dealt so far, oldest first: its number, the heart, the shore, the
  player's pearls, the computer's pearls in the player's place, and with `--temper` her reading.
- In mid-river, the shore and the player's pearls are dashes. The monkey sees the heart and the
  pearls that he has to beat, though those can hint at a secret temper. For the crocodile, both are
  dashes too.
- The last row adds up the pearls that are shown, with a dash as 0. With `--temper`, a line below it
  gives the three totals of marks from the player's finished crossings.
- A finished match prints it once, between the last line of pearls and the verdict. A match that's
  left prints none.

### Tempers
- Without `--temper`, the computer's monkey is a haggler, and she always takes a monkey for one.
  Only one line of the opening mentions tempers.
- `--temper` sets how the computer's monkey plays, against the player or in the player's place. A
  seed deals the same hearts, cards and rolls with it or without it.
- `secret` rolls one of the three from the seed, evenly and independently of the deals. It's told
  only when the match is finished or left, just before the replay hint, which repeats the option.
- The computer's crocodile is never told the temper, even a named one. Her odds, her move, the
  monkey's board, the chart and his hindsight all follow her reading.
- Each board names her reading. Each ending gives what each topic earned, the three totals, and her
  next reading if a crossing remains. `look` repeats them.
- Hindsight names her reading in the crossing just ended: "Taken for a coward, …". Just when the
  computer's pearls for that crossing exceed hindsight's best, a line before the pearls says that
  she read it differently in its own match.
- A player who is the crocodile sees each silence's worth under all three tempers. Her reading and
  chart come from her own crossings.
- The score to beat comes from the computer's own match, on the same deals, with the same temper and
  its own marks. Nothing that the player does changes it.
