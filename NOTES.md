# Notes

## Rules that must always hold
1. The monkey can't show a card that he doesn't hold, and a card that's shown stays shown.
2. The monkey may always stay silent.
3. The crocodile's odds are exactly what the published card frequencies and her reading's published
   table give, however the monkey plays. A reading lasts a whole crossing.
4. The crocodile, whether computer or player, learns nothing of the heart or the hidden cards until
   the crossing is over. The computer's combined odds are hidden until then too.
5. The heart is rolled, the cards are drawn, and the computer's monkey keeps quiet, at the published
   rates. He plays by one temper's table all match.
6. The crocodile pays once for each question and for nothing else. A move that's refused changes
   nothing.
7. Every crossing ends on a shore.
8. Her reading depends only on the cards shown and the moves made in earlier crossings: never on the
   real temper, a heart or a card kept back, even once it's revealed.
9. Asking for the scorecard changes nothing. A finished crossing's row agrees with its ending, and
   never changes.
10. Hindsight, which tells a player who is the monkey the most that his hand could have won, says
    that she read it differently in the computer's own match just when the computer won more than
    that. The line comes before the pearls. That match's marks and reading are never printed.
11. The replay hint's options, with the same role and the same lines typed, play the same whole
    match. They're `--seed`, then `--crossings` with the whole length unless that's five, then any
    `--temper`. If the hint would pass 80 columns, they go on a line of their own.
12. No line of the game's screens or of `--help` passes 80 columns. The message for a wrong option
    may.

## Other rules
`--rules` prints the rest of the game's rules, and plays nothing. Only with `--temper` does it add
the three tempers and the rule for marks.
- A card proves only that he drew it. Every card is in both decks, so none settles where the heart
  is.
- The computer's crocodile plans under her reading, for that crossing alone. In a tie she takes the
  plan with fewer moves. If that ties too, she swims before she asks, and for the den before the
  tree.
- The crocodile's score can be negative.
- Both boards give each topic's worth. Worths and percentages are rounded only for printing.

### Input and output
- A line with any mistake in it is refused whole, and the first card that can't be shown is the one
  named. An empty line is never taken for silence. `score` is typed in full, in any case of letters.
- At the question about roles, `help`, `?`, `rules`, `cards` and `model` print what they do in play,
  and it's asked again. Any other line but a role or `quit` only brings it back.
- At an ending, `look` repeats the cards kept back, the chart and any marks, but not hindsight or
  the pearls.
- The end of the input is the same as `quit`, and exits with 0. A match that's left has no verdict.
- Input that can't be read ends the game with 1, and a closed pipe with 141. If its output can't be
  written, as on a full disk, it plays on, and then says so and exits with 101.
- A line may be of any length, and takes memory in proportion.

### The seed
- Without `--seed`, it has up to 19 digits. With nine, a search could find it from four crossings'
  endings, and so give away the fifth.
- It gives the same deals with `--temper` or without, and picks a secret temper evenly.
- A match that's finished or left ends with any secret temper, and then the replay hint. A game
  that's killed, whose input can't be read, or that's left before a role is chosen tells neither.

### The scorecard
- It has a row for each crossing dealt so far, oldest first. A cell that the player can't know yet
  is a dash, which counts as 0 in the sums. With `--temper` each row has her reading, and a line
  below gives the three totals of marks from the player's finished crossings.
- A finished match prints it once, between the last line of pearls and the verdict. A match that's
  left prints none.

### Tempers
- Every game's opening has one line that mentions `--temper`. Without the option, nothing else does.
- With it, each board names her reading, and so does hindsight: "Taken for a coward, …". Each ending
  gives what each topic earned, the three totals, and her next reading if a crossing remains.
- Her odds, her move, the monkey's board, the chart and hindsight all follow her reading, even when
  the temper was named. The computer's own match has the same temper, and its own marks.
- A player who is the crocodile sees each silence's worth under all three tempers. Her reading and
  chart come from her own crossings.
