// He holds "No beat at his wrist" and "Polly has her doubts".
const mixed = Deal { heart: :chest, draws: [:strong_tree, none, none, :mild_chest], nerves: [0; 4] }

fn session_with(deal: Deal) -> Session { Session { crossing: Crossing.new(deal) } }

test "the monkey is told his secret and his hand" {
  expect session_with(mixed).opening() == """
    Your heart is in your chest. She must not work that out.

      DEN |~~~.~~~~~=@=~~~~~.~~~| TREE   5 moves till dark, 0 pearls paid

              your hand             if shown  if silent
      pulse   No beat at his wrist     x3.00      x0.94
      branch  (a blank)                    -      x0.94
      gaze    (a blank)                    -      x0.95
      parrot  Polly has her doubts     x0.75      x0.94

    Your turn: show (pulse, parrot) or stay silent?

    """
}

test "a true card can carry a false story" {
  var session = session_with(mixed)
  expect session.respond("show pulse").contains("You show her: No beat at his wrist.\n")
  var last = ""
  while not session.is_over { last = session.respond("silent") }
  expect last.contains("Who keeps his heart in a tree?")
}

test "a line that's refused doesn't use up his turn" {
  var session = session_with(mixed)
  _ = session.respond("show parrot")
  before = copy session.crossing.steps
  expect session.respond("show pulse gaze").starts_with("You hold no gaze card")
  expect session.respond("show pulse parrot").starts_with("She has seen your parrot card.")
  expect session.respond("dance").starts_with("I didn't follow that.")
  expect session.respond("") == "Your turn: show (pulse) or stay silent?\n"
  expect session.crossing.steps == before
}
