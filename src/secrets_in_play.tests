// What stays hidden in mid-river. src/session_secrecy.stet has the proofs.
import ./crossing { Role }
import ./deal { Deal }
import ./playing { Line }
import ./river { View }
import ./session { peek, session_with }

// All that's printed before the crossing ends, and the view at that point.
fn transcript(role: Role, deal: Deal, lines: [Line]) -> (Text, View) {
  var session = session_with(role, deal)
  var printed = session.open()
  for line in lines {
    reply = session.respond(line.text)
    if peek(session).crossing.turn is none { break }
    printed += reply
  }

  (printed, peek(session).crossing.view)
}

test "a player who is the crocodile reads the same words, whatever the heart and the hidden cards" (
  deal: Deal,
  other: Deal,
  lines: List<Line>,
) {
  (printed, view) = transcript(:crocodile, deal, lines)

  // Move the heart, and swap each card that stayed hidden for one that he's too timid to show.
  var twin = Deal { ..deal, heart: if deal.heart is :tree { :chest } else { :tree } }
  for at, clue in view.clues {
    if clue is :shown(_) { continue }
    twin.draws[at] = other.draws[at]
    twin.nerves[at] = 0
  }

  expect transcript(:crocodile, twin, lines).0 == printed
}

test "neither player sees the computer's odds in mid-river" (
  role: Role,
  deal: Deal,
  lines: List<Line>,
) {
  expect not transcript(role, deal, lines).0.contains("%")
}

test "the computer's crocodile plays the same, whatever the heart and the hidden cards" (
  deal: Deal,
  other: Deal,
  shows: [Bool; 4],
) {
  set_time_limit(120s)

  // The twin shares only the cards that he shows.
  var twin = other, opening = "silent"
  shown = deal.hand().filter(card => shows[Int(card.topic)])
  for card in shown { twin.draws[Int(card.topic)] = card.lean }
  if not shown.is_empty() { opening = shown.map(card => card.topic.name).join(" ") }

  steps = [deal, twin].map(dealt => {
    var session = session_with(:monkey, dealt)
    _ = session.respond(opening)
    while not session.is_over { _ = session.respond("silent") }
    peek(session).crossing.steps
  })

  expect steps[0] == steps[1]
}
