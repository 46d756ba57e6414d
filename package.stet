stet 55 sha384:26ddffcae810c9e652173bd82c143449b901fbec22662ef3d37be99e9c436ea6b13803723d2f2c6d0cbd96cded67af8a

// All that this program may access. If its code needs more, stet check says what to add.
limits src/main.stet
  only src/main may use ports
  // The modules for the crocodile, her odds, her marks and the view are left off this list on
  // purpose. It covers the deal's functions and not its fields, so it's claims that keep her from
  // peeking.
  only src/crossing, src/monkey, src/board, src/debrief, src/hindsight, src/session may use src/deal.stet
  // Her combined odds are for her own plans and for the ending, and not for the board.
  only src/crocodile, src/debrief may use src/river.View.odds
  only src/river, src/debrief may use src/odds.of_clues
