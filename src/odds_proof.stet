// Why multiplying the topics' ways gives the same as adding up every hand.
part of odds

proof fn topics_multiply(reading: Temper, clues: Clues, place: Place) {
  claim weight_of_every_hand(reading, clues, place)
    == topic_weight(reading, 0, clues, place) * topic_weight(reading, 1, clues, place)
      * topic_weight(reading, 2, clues, place) * topic_weight(reading, 3, clues, place)

  hands_factor(reading, 0, 1, clues, place)
}

spec fn topic_weight(reading: Temper, at: Int, clues: Clues, place: Place) -> Int {
  opaque
  if not 0 <= at < 4 { return 1 }
  draws.sum(draw => explains(reading, Topic.all[at], draw, clues[at], place))
}

spec fn product_from(reading: Temper, at: Int, clues: Clues, place: Place) -> Int {
  decreases 4 - at

  if not 0 <= at < 4 { return 1 }
  topic_weight(reading, at, clues, place) * product_from(reading, at + 1, clues, place)
}

// By induction on the topics that are left: their weight is a common factor of this topic's terms.
proof fn hands_factor(reading: Temper, at: Int, so_far: Int, clues: Clues, place: Place) {
  decreases 4 - at
  claim weight_of_hands_from(reading, at, so_far, clues, place)
    == so_far * product_from(reading, at, clues, place)

  if not 0 <= at < 4 { return }
  (topic, clue) = (Topic.all[at], clues[at])
  factor = so_far * product_from(reading, at + 1, clues, place)
  prove every draw in draws {
    weight_of_hands_from(
      reading,
      at + 1,
      so_far * explains(reading, topic, draw, clue, place),
      clues,
      place,
    ) == factor * explains(reading, topic, draw, clue, place)
  } by {
    hands_factor(
      reading,
      at + 1,
      so_far * explains(reading, topic, draw, clue, place),
      clues,
      place,
    )
  }

  sum_scaled(
    draws,
    factor,
    draw => explains(reading, topic, draw, clue, place),
    draw => weight_of_hands_from(
      reading,
      at + 1,
      so_far * explains(reading, topic, draw, clue, place),
      clues,
      place,
    ),
  )
}
