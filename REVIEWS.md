# Reviews

## 2027-01-09, at 3dad736

**No bug found.**

### What I tried
- 1,200 matches (6,288 crossings) of the built game, in both roles, with each temper and with none,
  against a separate model in exact fractions. They agreed on the computer crocodile's moves, the
  chart's odds at each move, the monkey's worths and hindsight, the marks and readings, the pearls,
  the verdict and every scorecard. `score`, `look` and refused lines were mixed in, and changed
  nothing. The crocodile's row in mid-river never had the heart or the computer's pearls.
- The score to beat: a crocodile who makes the model's best moves ties it in every crossing, and
  the monkey's follows from those same crossings.
- Odd lines: capitals, tabs, commas, CRLF, a byte-order mark, bytes that aren't text, repeated and
  ambiguous topics, a card that he doesn't hold beside one that he does, and no final newline.
- Odd options: the largest and smallest seeds, and lengths and tempers that are out of range.
- A match of 5,000 crossings in each role (28 s as the monkey, 5 s as the crocodile). The scorecard
  adds up, and no line passes 80 columns.
- Ctrl-D and Ctrl-C on a terminal, a full disk, unreadable input, and the game piped into itself.
  Each does what NOTES.md says. Over 300 seeds, the time of a reply in mid-river didn't differ with
  the heart's place.

### For the owner to decide
1. **With tempers, hindsight can seem to contradict the score to beat.** With
   `--as monkey --seed 160 --temper haggler --crossings 2`, type `gaze`, `parrot`, `s`, Enter, `s`,
   `parrot`. The ending says:

       No monkey could have talked his way out with that hand.
       Pearls: you 0, the computer in your place 5. In all: 0 to 5.

   Both follow the rules: hindsight goes by her reading of the player, and the computer's own match
   has its own reading, which is never shown. But the words don't say so. The computer won more than
   hindsight's best in 68 of 1,636 endings with tempers, and in none without. In those crossings, the
   scorecard gives the monkey a score to beat that he can't even match.
2. **The monkey's scorecard hints at a secret temper before he has moved.** With
   `--as monkey --seed 1`, `score` gives 5 to beat for a boaster, and 7 for a haggler or a coward.
   The endings hint in the same way, and it tells him nothing about how she'll play against him.
3. **The crocodile can't see what she has to beat until she lands.** This is the open question in
   NOTES.md. The dashes look right to me, since either cell would give the heart away.
