# Reviews

## 2027-01-09, at 3dad736

**No bug found.**

### What I tried
- 1,200 matches (6,288 crossings) of the built game, in both roles, with each temper and with none,
  against a separate model in exact fractions. They agreed on the computer crocodile's moves, the
  chart's odds at each move, the monkey's worths and hindsight, the marks and readings, the pearls,
  the verdict and every scorecard. `score`, `look` and refused lines were mixed in, and changed
  nothing. The crocodile's row in mid-river never had the heart or the computer's pearls.
- The score to beat: a crocodile who makes the model's best moves ties it in every crossing, and
  the monkey's follows from those same crossings.
- Odd lines: capitals, tabs, commas, CRLF, a byte-order mark, bytes that aren't text, repeated and
  ambiguous topics, a card that he doesn't hold beside one that he does, and no final newline.
- Odd options: the largest and smallest seeds, and lengths and tempers that are out of range.
- A match of 5,000 crossings in each role (28 s as the monkey, 5 s as the crocodile). The scorecard
  adds up, and no line passes 80 columns.
- Ctrl-D and Ctrl-C on a terminal, a full disk, unreadable input, and the game piped into itself.
  Each does what NOTES.md says. Over 300 seeds, the time of a reply in mid-river didn't differ with
  the heart's place.

### For the owner to decide
1. **With tempers, hindsight can seem to contradict the score to beat.** With
   `--as monkey --seed 160 --temper haggler --crossings 2`, type `gaze`, `parrot`, `s`, Enter, `s`,
   `parrot`. The ending says:

       No monkey could have talked his way out with that hand.
       Pearls: you 0, the computer in your place 5. In all: 0 to 5.

   Both follow the rules: hindsight goes by her reading of the player, and the computer's own match
   has its own reading, which is never shown. But the words don't say so. The computer won more than
   hindsight's best in 68 of 1,636 endings with tempers, and in none without. In those crossings, the
   scorecard gives the monkey a score to beat that he can't even match.
2. **The monkey's scorecard hints at a secret temper before he has moved.** With
   `--as monkey --seed 1`, `score` gives 5 to beat for a boaster, and 7 for a haggler or a coward.
   The endings hint in the same way, and it tells him nothing about how she'll play against him.
3. **The crocodile can't see what she has to beat until she lands.** This is the open question in
   NOTES.md. The dashes look right to me, since either cell would give the heart away.

## 2027-01-09, at 9d706ba

**No bug found.** This second review looked where the one above didn't.

### What I tried
- Following the game's advice. In 2,000 of the monkey's endings, with tempers and without, 1,101
  named better turns. Typed into a replay, each won just the pearls that it promised.
- Every way that a crocodile can play each of 24 deals (6,408 crossings). Each prompt offers just
  the moves that are accepted, and the river's picture and both warnings about turning back are true.
- Every row of those 8,408 charts against the tables that `--rules` prints, including each single
  card, the bars and "Had she seen every card". The monkey's lists of cards kept back were right too.
- The rates, over 48,000 crossings of the built game. Hearts, cards and each temper's silences fit the
  printed tables, also when he's afraid and then asked. Related seeds (one apart, negated, or apart
  by 2^32, 2^62 or 2^63) share hearts and deals no more than by chance, even a crossing apart.
- A player who walks away for 15 minutes, and a reader of the output that stalls as long. On a
  terminal: stopping and resuming, a resize signal, Ctrl-S, Ctrl-D in mid-line, a long paste and
  non-blocking mode. No turn or text was lost. A hang-up exits with 1, and a closed output with 101.
- README.md's `stet release` command, in a fresh clone. The release and `stet build` print the same
  text for 100 games of random lines.
- A crocodile's match of 40,000 crossings (36 s and 27 MB, with time in proportion to its length),
  and a 90 MB line that names one card over and over (0.8 s and 716 MB).

### For the owner to decide
The three points above still stand. These are smaller.
1. **The replay hint leaves out the match's length.** With `--as crocodile --seed 11 --crossings 8`,
   type `t`, `t`, Enter in each crossing. The computer wins by 147, and the last line is "To play
   these deals again, use --seed 11". With that option in place of both, the same moves get only
   five of the eight deals, and it wins by 148. The hint does repeat `--temper`.
2. **No game can print the chart at the top of README.md.** Its odds are right, but after an opening
   silence at 44% the computer's crocodile always asks about pulse, not gaze. And when a player asks
   about gaze, the computer's monkey never answers with his pulse card.
3. **`--help` has a line of 91 columns,** the one for `--as`. The tickets ask for 80, though they may
   mean only the game's own screens.
4. **`help` and `rules` get no answer at the question about roles.** The question is just asked again.
   The opening, a few lines up, says "Type help or rules in play", and a newcomer may want them
   before choosing.
