// The conversation in one crossing. The rules that span a match are tested in the files named
// *_in_play.tests, which share the helpers at the top of this one.
import ./cards { Place }
import ./river

// He holds "No beat at his wrist" and "Polly has her doubts".
pub const mixed = Deal {
  heart: :chest,
  draws: [:strong_tree, none, none, :mild_chest],
  nerves: [0; 4],
}

// The same match, with this deal in place of the one that the seed gave.
pub fn with_deal(session: Session, deal: Deal) -> Session {
  Session { ..session, crossing: Crossing.new(deal, session.crossing.view.reading) }
}

// A match of one crossing.
pub fn session_with(role: Role, deal: Deal) -> Session { with_deal(Session.new(role, 0, 1), deal) }

// What a session keeps to itself, for tests in other files to check its replies against.
pub data Insides {
  crossing: Crossing,
  number: Int,
  temper: Temper,
  total: Score,
  memory: Memory,
  rival_memory: Memory,
}

pub fn peek(session: Session) -> Insides {
  Insides {
    crossing: session.crossing,
    number: session.number,
    temper: session.temper,
    total: session.total,
    memory: session.memory,
    rival_memory: session.rival_memory,
  }
}

// The deals of a match, without playing them.
pub fn deals_of(seed: Int, length: Length) -> List<Deal> {
  var session = Session.new(:monkey, seed, length)
  var deals: List<Deal> = [session.crossing.deal]
  for _ in 1..length {
    _ = session.next_crossing()
    deals.push(session.crossing.deal)
  }

  deals
}

// The match that the computer plays by itself, from this session's seed and temper.
pub fn computers_match(session: Session) -> List<Crossing> {
  var memory = Memory.new(), played = List<Crossing>()
  for deal in deals_of(session.seed, session.length) {
    crossing = scoring.self_play(deal, session.temper, memory.reading)
    if session.option is not none { memory = memory.after(crossing.steps) }
    played.push(crossing)
  }

  played
}

test "the monkey is told his secret and his hand" {
  var session = session_with(:monkey, mixed)
  expect session.open() == """

    === Crossing 1 of 1 ===
    Your heart is in your chest. She must not work that out.

      DEN |~~~.~~~~~=@=~~~~~.~~~| TREE   5 moves till dark, 0 pearls paid

              your hand             if shown  if silent
      pulse   No beat at his wrist     x3.00      x0.94
      branch  (a blank)                    -      x0.94
      gaze    (a blank)                    -      x0.95
      parrot  Polly has her doubts     x0.75      x0.94

    Your turn: show (pulse, parrot) or stay silent?

    """
}

test "the published tables can be looked up in play" {
  option = each<TemperOption?>(none, :secret)
  var session = Session { ..session_with(each(Role.all), mixed), option }
  _ = session.open()
  prompt = session.prompt()
  expect session.respond("cards") == "\n{rulebook.card_frequencies()}\n{prompt}"
  expect session.respond("model") == "\n{rulebook.model(option is not none)}\n{prompt}"
  expect session.respond("rules") == "\n{rulebook.text(option is not none)}\n{prompt}"
}

test "a true card can carry a false story" {
  var session = session_with(:monkey, mixed)
  expect session.respond("show pulse").contains("You show her: No beat at his wrist.\n")
  var last = ""
  while not session.is_over { last = session.respond("silent") }
  expect last.contains("Who keeps his heart in a tree?")
  expect last.contains("The computer's odds on the tree")
}

test "each of the four endings tells the truth about the heart" {
  (heart, shore, story, place) = each(
    (Place.tree, "tree", "they part as friends", "the tree"),
    (Place.tree, "den", "He was telling the truth", "the tree"),
    (Place.chest, "tree", "Who keeps his heart in a tree?", "his chest"),
    (Place.chest, "den", "She dines well", "his chest"),
  )
  var session = session_with(:crocodile, Deal { ..mixed, heart })
  _ = session.open()
  _ = session.respond(shore)
  ending = session.respond(shore)
  expect ending.contains(story) and ending.contains("The heart was in {place}. He kept back:")
}

test "a line that's refused doesn't use up his turn" {
  var session = session_with(:monkey, mixed)
  _ = session.respond("show parrot")
  before = copy session.crossing.steps
  expect session.respond("show pulse gaze").starts_with("You hold no gaze card")
  expect session.respond("show pulse parrot").starts_with("She has seen your parrot card.")
  expect session.respond("dance").starts_with("I didn't follow that.")
  expect session.respond("") == "Your turn: show (pulse) or stay silent?\n"
  expect session.crossing.steps == before
}

test "the crocodile sees what he shows when she asks" {
  var session = session_with(:crocodile, Deal { ..mixed, nerves: [5; 4] })
  expect session.open().contains("He says nothing.\n")
  _ = session.respond("ask gaze")
  expect session.respond("ask parrot") == """

    You pay a pearl. "That parrot sees everything. What does she say?"
    He shows you: Polly has her doubts.

      DEN |~~~.~~~~~=@=~~~~~.~~~| TREE   3 moves till dark, 2 pearls paid

              what you know           worth
      pulse   (silent)                x0.94
      branch  (silent)                x0.94
      gaze    (silent, though asked)  x0.59
      parrot  Polly has her doubts    x0.75

    Your turn: ask (pulse, branch) or swim (den, tree)?

    """
}

test "a question that's refused costs nothing" {
  var session = session_with(:crocodile, Deal { ..mixed, nerves: [9; 4] })
  _ = session.open()
  expect session.respond("ask pulse").starts_with("He has shown you that card.")
  _ = session.respond("ask gaze")
  expect session.respond("ask gaze").starts_with("You've asked that")
  _ = session.respond("ask branch")
  expect session.respond("den").ends_with("Your turn: ask (parrot) or swim (den)?\n")
  expect session.respond("tree").starts_with("There's no time for that.")
  expect session.crossing.pearls_paid == 2
}

table Line | text: Str {
  pulse    | "pulse"
  branch   | "branch"
  gaze     | "gaze"
  parrot   | "parrot"
  den      | "den"
  tree     | "tree"
  silent   | "silent"
  look     | "look"
  score    | "score"
  rules    | "rules"
  enter    | ""
  junk     | "xyzzy"
}

// All that's printed before the crossing ends, and the view at that point.
fn transcript(role: Role, deal: Deal, lines: [Line]) -> (Text, river.View) {
  var session = session_with(role, deal)
  var printed = session.open()
  for line in lines {
    reply = session.respond(line.text)
    if session.crossing.turn is none { break }
    printed += reply
  }

  (printed, session.crossing.view)
}

test "a player who is the crocodile reads the same words, whatever the heart and the hidden cards" (
  deal: Deal,
  other: Deal,
  lines: List<Line>,
) {
  (printed, view) = transcript(:crocodile, deal, lines)

  // Move the heart, and swap each card that stayed hidden for one that he's too timid to show.
  var twin = Deal { ..deal, heart: if deal.heart is :tree { :chest } else { :tree } }
  for at, clue in view.clues {
    if clue is :shown(_) { continue }
    twin.draws[at] = other.draws[at]
    twin.nerves[at] = 0
  }

  expect transcript(:crocodile, twin, lines).0 == printed
}

test "neither player sees the computer's odds in mid-river" (
  role: Role,
  deal: Deal,
  lines: List<Line>,
) {
  expect not transcript(role, deal, lines).0.contains("%")
}

test "a match waits between crossings, adds up the pearls, and ends with a verdict" {
  var session = Session { ..session_with(:crocodile, mixed), length: 2 }
  _ = session.open()
  _ = session.respond("den")
  expect session.respond("den").ends_with("""
    Pearls: you 40, the computer in your place 38. In all: 40 to 38.
    Press Enter for the next crossing.

    """)
  expect session.respond("den").starts_with("That crossing is over.")
  expect session.respond("look").contains("The computer's odds on the tree")
  expect session.total == Score { player: 40, computer: 38 }

  expect session.respond("").contains("=== Crossing 2 of 2 ===")
  _ = session.respond("tree")
  ending = session.respond("tree")
  expect session.is_over
  expect session.total.player == if session.crossing.deal.heart is :tree { 80 } else { 40 }
  expect ending.ends_with(
    scoring.verdict(session.total) + "To play these deals again, use --seed 0 --crossings 2\n"
  )
}

test "whatever is typed, the game answers in whole lines that fit the screen" (
  role: Role,
  seed: Int,
  option: TemperOption?,
  lines: List<Line>,
) {
  var session = Session.new(role, seed, 3, option)
  var printed = session.open()
  for line in lines {
    if session.is_over { break }
    reply = session.respond(line.text)
    expect reply.ends_with("\n")
    printed += reply
  }

  expect printed.lines().all(line => {
    line.size < 80 or (line.size == 80 and line.starts_with("To play these deals again"))
  })
}

test "a crocodile who takes the computer's advice draws the match" (
  seed: Int,
  option: TemperOption?,
) {
  set_time_limit(120s)
  var session = Session.new(:crocodile, seed, 3, option)
  _ = session.open()
  while not session.is_over {
    line: Text = if session.is_ashore() {
      ""
    } else {
      match crocodile.choose(session.crossing.view) {
        :ask(topic) => "ask {topic.name}"
        :swim(shore) => "swim {shore.name}"
      }
    }

    _ = session.respond(line)
  }

  expect session.number == 3
  expect session.total.player == session.total.computer
}

test "there's a warning before a shore goes out of reach, and after" {
  var session = session_with(:crocodile, mixed)
  _ = session.open()
  expect not session.respond("den").contains("turn back")
  expect session.respond("ask gaze").contains("last chance to turn back for the tree.")
  expect session.respond("ask branch").contains("too late to turn back for the tree.")

  session = session_with(:crocodile, mixed)
  _ = session.open()
  _ = session.respond("ask gaze")
  expect session.respond("tree").contains("last chance to turn back for the den.")
}

test "the computer's crocodile plays the same, whatever the heart and the hidden cards" (
  deal: Deal,
  other: Deal,
  shows: [Bool; 4],
) {
  set_time_limit(120s)

  // The twin shares only the cards that he shows.
  var twin = other, opening = "silent"
  shown = deal.hand().filter(card => shows[Int(card.topic)])
  for card in shown { twin.draws[Int(card.topic)] = card.lean }
  if not shown.is_empty() { opening = shown.map(card => card.topic.name).join(" ") }

  steps = [deal, twin].map(dealt => {
    var session = session_with(:monkey, dealt)
    _ = session.respond(opening)
    while not session.is_over { _ = session.respond("silent") }
    session.crossing.steps
  })

  expect steps[0] == steps[1]
}

// The ends of the sentences that tell where a stroke led, from the den to the tree.
const landmarks: [Str; 5] = [
  "of the den.", "beside the den.", "to midstream.", "below the tree.", "of the tree.",
]

// Checks a reply to a turn against what the referee has recorded. `total` is kept by the caller.
fn check_report(reply: Str, session: Session, rival: Crossing, edit total: Score) {
  crossing = session.crossing
  hers = crossing.steps.last_where(step => step.action is :move(_)) else panic("she has moved")
  if hers.action is :move(:swim(_)) {
    expect reply.contains("{landmarks[crossing.view.position + 2]}\n")
  }

  if crossing.turn is not none {
    paid = crossing.pearls_paid.with_noun("pearl", "pearls")
    expect reply.contains("TREE   {crossing.view.moves_left} move")
    expect reply.contains(" till dark, {paid} paid\n")
    return
  }

  score = scoring.of_crossing(crossing, rival, session.role)
  total.player += score.player
  total.computer += score.computer
  expect reply.contains(
    "Pearls: you {score.player}, the computer in your place {score.computer}."
      + " In all: {total.player} to {total.computer}.\n"
  )
  expect reply.contains(debrief.text(crossing))
  lesson = debrief.lesson(crossing.steps, session.memory, session.number == session.length)
  expect reply.contains("{lesson}\n") == (session.option is not none)
  advice = hindsight.advice(crossing.deal, crossing.view.reading, score, session.option is not none)
  expect reply.contains(advice) == (session.role is :monkey)
  expect reply.contains(scoring.verdict(total)) == (session.number == session.length)
}

test "all through a match, the screen tells the strokes, the pearls and the totals as they are" {
  seed = each(0..5)
  option = each<TemperOption?>(none, :secret)
  var session = Session.new(each(Role.all), seed, 6, option)
  var total = Score {}
  var rng = random.new(seed)
  rivals = computers_match(session)
  _ = session.open()
  while not session.is_over {
    line = rng.choice(Line.all) else panic("there are lines")
    (number, turns) = (session.number, session.crossing.steps.size)
    reply = session.respond(line.text)
    if session.number == number and session.crossing.steps.size > turns {
      check_report(reply, session, rivals[number - 1], edit total)
    }
  }
}
