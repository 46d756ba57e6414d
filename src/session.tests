// The conversation in one crossing. The rules that span a match are tested in the files named
// *_in_play.tests, which share the helpers at the top of this one.
import ./cards { Place }
import ./playing { Line, opened, play }
import ./screen { between, squeezed }

// He holds "No beat at his wrist" and "Polly has her doubts".
pub const mixed = Deal {
  heart: :chest,
  draws: [:strong_tree, none, none, :mild_chest],
  nerves: [0; 4],
}

// The same match, with this deal in place of the one that the seed gave.
pub fn with_deal(session: Session, deal: Deal) -> Session {
  Session { ..session, crossing: Crossing.new(deal, session.crossing.view.reading) }
}

// A match of one crossing.
pub fn session_with(role: Role, deal: Deal) -> Session { with_deal(Session.new(role, 0, 1), deal) }

// What a session keeps to itself, for tests in other files to check its replies against.
pub data Insides {
  role: Role,
  length: Length,
  has_tempers: Bool,
  crossing: Crossing,
  number: Int,
  temper: Temper,
  total: Score,
  memory: Memory,
  rival_memory: Memory,
}

pub fn peek(session: Session) -> Insides {
  Insides {
    role: session.role,
    length: session.length,
    has_tempers: session.has_tempers(),
    crossing: session.crossing,
    number: session.number,
    temper: session.temper,
    total: session.ledger.total(),
    memory: session.ledger.memory,
    rival_memory: session.ledger.rival_memory,
  }
}

// The deals of a match, without playing them.
pub fn deals_of(seed: Int, length: Length) -> List<Deal> {
  var session = Session.new(:monkey, seed, length)
  var deals: List<Deal> = [session.crossing.deal]
  for _ in 1..length {
    _ = session.next_crossing()
    deals.push(session.crossing.deal)
  }

  deals
}

// The match that the computer plays by itself, from this session's seed and temper.
pub fn computers_match(session: Session) -> List<Crossing> {
  var memory = Memory.new(), played = List<Crossing>()
  for deal in deals_of(session.seed, session.length) {
    crossing = scoring.self_play(deal, session.temper, memory.reading)
    if session.temper_option is not none { memory = memory.after(crossing.steps) }
    played.push(crossing)
  }

  played
}

test "the monkey is told his secret and his hand" {
  var session = session_with(:monkey, mixed)
  expect session.open() == """

    === Crossing 1 of 1 ===
    Your heart is in your chest. She must not work that out.

      DEN |~~~.~~~~~=@=~~~~~.~~~| TREE   5 moves till dark, 0 pearls paid

              your hand             if shown  if silent
      pulse   No beat at his wrist     x3.00      x0.94
      branch  (a blank)                    -      x0.94
      gaze    (a blank)                    -      x0.95
      parrot  Polly has her doubts     x0.75      x0.94

    Your turn: show (pulse, parrot) or stay silent?

    """
}

test "the published tables can be looked up in play" {
  option = each<TemperOption?>(none, :secret)
  var session = Session { ..session_with(each(Role.all), mixed), temper_option: option }
  _ = session.open()
  prompt = session.prompt()
  expect session.respond("cards") == "\n{rulebook.card_frequencies()}\n{prompt}"
  expect session.respond("model") == "\n{rulebook.model(option is not none)}\n{prompt}"
  expect session.respond("rules") == "\n{rulebook.text(option is not none)}\n{prompt}"
}

test "a true card can carry a false story" {
  var session = session_with(:monkey, mixed)
  expect session.respond("show pulse").contains("You show her: No beat at his wrist.\n")
  var last = ""
  while not session.is_over { last = session.respond("silent") }
  expect last.contains("Who keeps his heart in a tree?")
  expect last.contains("The computer's odds on the tree")
}

test "each of the four endings tells the truth about the heart" {
  (heart, shore, story, place) = each(
    (Place.tree, "tree", "they part as friends", "the tree"),
    (Place.tree, "den", "He was telling the truth", "the tree"),
    (Place.chest, "tree", "Who keeps his heart in a tree?", "his chest"),
    (Place.chest, "den", "She dines well", "his chest"),
  )
  var session = session_with(:crocodile, Deal { ..mixed, heart })
  _ = session.open()
  _ = session.respond(shore)
  ending = session.respond(shore)
  expect ending.contains(story) and ending.contains("The heart was in {place}. He kept back:")
}

test "a line that's refused doesn't use up his turn" {
  var session = session_with(:monkey, mixed)
  _ = session.respond("show parrot")
  before = copy session.crossing.steps
  expect session.respond("show pulse gaze").starts_with("You hold no gaze card")
  expect session.respond("show pulse parrot").starts_with("She has seen your parrot card.")
  expect session.respond("dance").starts_with("I didn't follow that.")
  expect session.respond("") == "Your turn: show (pulse) or stay silent?\n"
  expect session.crossing.steps == before
}

test "the crocodile sees what he shows when she asks" {
  var session = session_with(:crocodile, Deal { ..mixed, nerves: [5; 4] })
  expect session.open().contains("He says nothing.\n")
  _ = session.respond("ask gaze")
  expect session.respond("ask parrot") == """

    You pay a pearl. "That parrot sees everything. What does she say?"
    He shows you: Polly has her doubts.

      DEN |~~~.~~~~~=@=~~~~~.~~~| TREE   3 moves till dark, 2 pearls paid

              what you know           worth
      pulse   (silent)                x0.94
      branch  (silent)                x0.94
      gaze    (silent, though asked)  x0.59
      parrot  Polly has her doubts    x0.75

    Your turn: ask (pulse, branch) or swim (den, tree)?

    """
}

test "a question that's refused costs nothing" {
  var session = session_with(:crocodile, Deal { ..mixed, nerves: [9; 4] })
  _ = session.open()
  expect session.respond("ask pulse").starts_with("He has shown you that card.")
  _ = session.respond("ask gaze")
  expect session.respond("ask gaze").starts_with("You've asked that")
  _ = session.respond("ask branch")
  expect session.respond("den").ends_with("Your turn: ask (parrot) or swim (den)?\n")
  expect session.respond("tree").starts_with("There's no time for that.")
  expect session.crossing.pearls_paid == 2
}

test "whatever is typed, the game answers in whole lines that fit the screen" (
  role: Role,
  seed: Int,
  option: TemperOption?,
  lines: List<Line>,
) {
  var session = Session.new(role, seed, 3, option)
  var printed = session.open()
  for line in lines {
    if session.is_over { break }
    reply = session.respond(line.text)
    expect reply.ends_with("\n")
    printed += reply
  }

  expect printed.lines().all(line => {
    line.size < 80 or (line.size == 80 and line.starts_with("To play these deals again"))
  })
}

test "there's a warning before a shore goes out of reach, and after" {
  var session = session_with(:crocodile, mixed)
  _ = session.open()
  expect not session.respond("den").contains("turn back")
  expect session.respond("ask gaze").contains("last chance to turn back for the tree.")
  expect session.respond("ask branch").contains("too late to turn back for the tree.")

  session = session_with(:crocodile, mixed)
  _ = session.open()
  _ = session.respond("ask gaze")
  expect session.respond("tree").contains("last chance to turn back for the den.")
}

const no_card_prompt = "Your turn: with no card to show, you can only stay silent.\n"

// Each percentage in an ending's chart, from the top.
fn charted_odds(ending: Str) -> Text {
  ending.words().filter(word => word.ends_with("%")).join(" ")
}

test "a monkey with nothing but blanks can only stay silent" {
  var session = Session.new(:monkey, 2412, 1)
  expect session.open().ends_with(no_card_prompt)
  expect session.respond("pulse")
    == "You hold no pulse card, and evidence can't be forged.\n{no_card_prompt}"
  for _ in 0..3 { expect session.respond("s").ends_with(no_card_prompt) }

  ending = session.respond("s")
  expect squeezed(ending).lines().filter_map(line => line.strip_prefix("she "))
    == ["asks about pulse", "asks about branch", "swims for the den", "swims for the den"]
  expect charted_odds(ending) == "50% 44% 33% 27% 25% 50%"
  expect ending.contains("Pearls: you 0, the computer in your place 0.")
  expect ending.contains("\nYou draw with the computer.\n")
}

test "so can one whose last card is gone" {
  var session = opened(:monkey, 1, 1)
  reply = session.respond("pulse branch gaze")
  expect reply.contains("She swims to the black water beside the den.\n")
  expect reply.ends_with(no_card_prompt)
  expect session.respond("next") == no_card_prompt
  expect session.respond("s").contains("She pays a pearl. \"That parrot sees everything.")

  ending = session.respond("s")
  expect ending.contains("She swims into the dark of the den.\n")
  expect squeezed(ending).contains("48% ##########|..........\nshe swims for the den\n(Had she")
  expect ending.contains("\nThe computer beats you by 7 pearls.\n")
}

test "the first mistake in a line is the one that's named" {
  var session = opened(:monkey, 1, 5)
  _ = session.respond("branch")
  prompt = "Your turn: show (pulse, gaze) or stay silent?\n"
  expect session.respond("branch parrot") == "She has seen your branch card.\n{prompt}"
  expect session.respond("parrot branch")
    == "You hold no parrot card, and evidence can't be forged.\n{prompt}"

  ending = session.respond("s")
  expect ending.contains("up onto the roots of the tree.") and ending.contains("Pearls: you 5,")
}

test "looking at an ending repeats the secrets and the chart, but not hindsight or the pearls" {
  var session = opened(:monkey, 1, 5)
  repeated = between(play(edit session, ["branch", "s"]), "they part as friends.\n", "That hand")
  expect repeated.contains("He kept back:") and repeated.contains("(Had she seen every card)")
  expect session.respond("look") == "{repeated}Press Enter for the next crossing.\n"
}

test "with the last of the daylight, she's offered only the strokes that will land her" {
  var session = opened(:crocodile, 11, 2)
  expect play(edit session, ["pulse", "branch", "gaze"])
    .ends_with("\nYour turn: swim (den, tree)?\n")

  board = session.respond("t")
  prompt = "Your turn: swim (tree)?\n"
  expect board.contains("1 move till dark, 3 pearls paid\n") and board.ends_with(prompt)

  // There's no time for any question either, but the card is the reason that's given.
  expect session.respond("pulse") == "He has shown you that card. Keep your pearl.\n{prompt}"
  expect session.respond("t").contains("Pearls: you 37, the computer in your place 38.")
  expect session.respond("next").starts_with("\n=== Crossing 2 of 2 ===\n")
  expect session.respond(each("q", "quit"))
    == "You leave the river.\nTo play these deals again, use --seed 11 --crossings 2\n"
  expect session.is_over
}

test "the chart can round the odds to nothing, and a quick crocodile can beat the computer" {
  var session = opened(:crocodile, 250, 1)
  ending = play(edit session, ["d", "d"])
  expect between(ending, "He kept back:\n", "\n\n").count("strong chest") == 4
  expect charted_odds(ending) == "50% 44% 38% 0%"
  expect squeezed(ending).contains("(Had she seen every card) 0% ..........|..........\n")
  expect ending.contains("\nYou beat the computer by 2 pearls.\n")
}
