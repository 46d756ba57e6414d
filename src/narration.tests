test "every card that's shown is told" {
  shown = [Card { topic: :pulse, lean: :strong_tree }, Card { topic: :parrot, lean: :mild_chest }]
  expect his_cards(shown)
    == "He shows you: No beat at his wrist.\nHe shows you: Polly has her doubts.\n"
  expect your_cards(shown)
    == "You show her: No beat at his wrist.\nYou show her: Polly has her doubts.\n"
}

test "a question is told by its own topic" {
  (topic, word) = each(
    (Topic.pulse, "wrist"),
    (Topic.branch, "branch"),
    (Topic.gaze, "eyes"),
    (Topic.parrot, "parrot"),
  )
  view = View.start(:haggler).after_move(:ask(topic))
  expect her_move(:ask(topic), view).contains(word) and your_move(:ask(topic), view).contains(word)
}

test "the monkey is told where his heart really is" {
  expect own_heart(:tree).starts_with("Your heart really is in the tree.")
  expect own_heart(:chest).starts_with("Your heart is in your chest.")
}
