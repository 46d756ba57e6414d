// Why multiplying the topics' ways gives the same as adding up every hand.
part of odds

proof fn topics_multiply(clues: Clues, place: Place) {
  claim weight_of_every_hand(clues, place)
    == topic_weight(0, clues, place) * topic_weight(1, clues, place) * topic_weight(2, clues, place)
      * topic_weight(3, clues, place)

  hands_factor(0, 1, clues, place)
}

spec fn topic_weight(at: Int, clues: Clues, place: Place) -> Int {
  opaque
  if not 0 <= at < 4 { return 1 }
  draws.sum(draw => explains(Topic.all[at], draw, clues[at], place))
}

spec fn product_from(at: Int, clues: Clues, place: Place) -> Int {
  decreases 4 - at

  if not 0 <= at < 4 { return 1 }
  topic_weight(at, clues, place) * product_from(at + 1, clues, place)
}

// By induction on the topics that are left: their weight is a common factor of this topic's terms.
proof fn hands_factor(at: Int, so_far: Int, clues: Clues, place: Place) {
  decreases 4 - at
  claim weight_of_hands_from(at, so_far, clues, place) == so_far * product_from(at, clues, place)

  if not 0 <= at < 4 { return }
  (topic, clue) = (Topic.all[at], clues[at])
  factor = so_far * product_from(at + 1, clues, place)
  prove every draw in draws {
    weight_of_hands_from(at + 1, so_far * explains(topic, draw, clue, place), clues, place)
      == factor * explains(topic, draw, clue, place)
  } by {
    hands_factor(at + 1, so_far * explains(topic, draw, clue, place), clues, place)
  }

  sum_scaled(
    draws,
    factor,
    draw => explains(topic, draw, clue, place),
    draw => weight_of_hands_from(at + 1, so_far * explains(topic, draw, clue, place), clues, place),
  )
}
