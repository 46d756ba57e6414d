# Notes

## Open questions
SPEC.md is a short brief, so these were decided here. The owner may want them otherwise.
- **What does the crocodile want?** She wants the shore where the heart is: her den if it's in his
  chest, and the tree if it's there. If she only wanted to eat him, she'd never listen.
- **Who gets what she pays?** The monkey does, if he escapes. That gives him a reason to hold back a
  good card.
- **What does a card prove?** Only that he drew it. Every card is in both decks, so none settles
  where the heart is.
- **How hidden are her odds in mid-river?** Only their total is. Both boards give each topic's
  worth, so a player who multiplies the four has her odds. Without them, he'd need the published
  tables to do it.
- **May the chart say 0%?** It does for odds under half a percent, though she's never certain. It
  could say "<1%".
- **Should a game that's cut short tell its seed?** One that's killed, as by Ctrl-C, or whose input
  can't be read, doesn't, so its deals can't be played again unless `--seed` was given.

## Rules that must always hold
1. The monkey can't show a card that he doesn't hold, and a card that's shown stays shown.
2. The monkey may always stay silent.
3. The crocodile's odds are exactly what the published card frequencies and model of silence give,
   however the monkey plays.
4. The crocodile, whether computer or player, learns nothing of the heart or the hidden cards until
   the crossing is over. The computer's odds are hidden until then too.
5. The heart is rolled, the cards are drawn, and the computer's monkey keeps quiet, at the published
   rates.
6. The crocodile pays once for each question and for nothing else. A move that's refused changes
   nothing.
7. Every crossing ends on a shore.

## Other rules
`--rules` prints the rest of the game's rules, from the tables that it plays by.
- The computer's crocodile makes the move that wins her the most pearls on average under her model.
  In a tie she takes the plan with fewer moves. If that ties too, she swims before she asks, and
  for the den before the tree. She doesn't learn a player's habits.
- She can't ask about a topic whose card is shown. Her score can be negative.
- A line with any mistake in it is refused whole. An empty line is never taken for silence.
- The end of the input is the same as `quit`, and exits with 0. A match that's left has no verdict.
- Input that can't be read ends the game with 1, and a closed pipe with 141. If its output can't be
  written, as on a full disk, it plays on, and then says so and exits with 101.
- A line may be of any length, and takes memory in proportion.
- The deals depend only on the seed, which is printed when the match is finished or left, and not
  before. No crossing's deal says anything about another's.
- Without `--seed`, each game draws a new seed of up to 19 digits. With nine digits, a search could
  find it from four crossings' endings, and so give away the fifth.
- After a crossing, a player who is the monkey is told the most that his hand could have won.
- Percentages and worths are rounded only for printing.
