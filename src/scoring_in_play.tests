// The pearls of a whole match: the player's, the computer's in the same role, and the verdict.
import random
import ./crocodile
import ./crossing { Crossing, Role }
import ./debrief
import ./hindsight
import ./playing { Line, replies_to }
import ./scoring { Score }
import ./session { Insides, Session, computers_match, mixed, peek, with_deal }
import ./temper_option { TemperOption }

test "a match waits between crossings, adds up the pearls, and ends with a verdict" {
  var session = with_deal(Session.new(:crocodile, 0, 2), mixed)
  _ = session.open()
  _ = session.respond("den")
  expect session.respond("den").ends_with("""
    Pearls: you 40, the computer in your place 38. In all: 40 to 38.
    Press Enter for the next crossing.

    """)
  expect session.respond("den").starts_with("That crossing is over.")
  expect session.respond("look").contains("The computer's odds on the tree")
  expect peek(session).total == Score { player: 40, computer: 38 }

  expect session.respond("").contains("=== Crossing 2 of 2 ===")
  _ = session.respond("tree")
  ending = session.respond("tree")
  expect session.is_over
  expect peek(session).total.player
    == if peek(session).crossing.deal.heart is :tree { 80 } else { 40 }
  expect ending.ends_with(
    scoring.verdict(peek(session).total) + "To play these deals again, use --seed 0 --crossings 2\n"
  )
}

test "a crocodile who takes the computer's advice draws the match" (
  seed: Int,
  option: TemperOption?,
) {
  set_time_limit(120s)
  var session = Session.new(:crocodile, seed, 3, option)
  _ = session.open()
  while not session.is_over {
    line: Text = if peek(session).crossing.turn is none {
      ""
    } else {
      match crocodile.choose(peek(session).crossing.view) {
        :ask(topic) => "ask {topic.name}"
        :swim(shore) => "swim {shore.name}"
      }
    }

    _ = session.respond(line)
  }

  expect peek(session).number == 3
  expect peek(session).total.player == peek(session).total.computer
}

// Types these lines, stays silent for the rest of the match, and returns the computer's scores.
fn scores_to_beat(option: TemperOption, lines: [Str]) -> List<Text> {
  var session = Session.new(:monkey, 1, 5, option), printed = ""
  for line in lines {
    if not session.is_over { printed += session.respond(line) }
  }

  while not session.is_over { printed += replies_to(edit session, ["", "silent"]) }
  printed.lines()
    .filter_map(line => Text((try line.cut_text("computer in your place ").1).cut('.').0))
}

test "the score to beat stands, however the match is played" {
  option = each(TemperOption.all)
  script = each(
    "branch,s,,s,s",
    "branch,s,,s,pulse gaze parrot",
    "branch,s,,s,parrot,s,,gaze",
    "s,s,s,branch",
    "pulse,gaze,s,s,s,,pulse gaze parrot,s,,gaze,s,,pulse,gaze,parrot,s,s,,parrot,pulse",
  )
  scores = scores_to_beat(option, script.split(',').list())
  expect scores.size == 5 and scores == scores_to_beat(option, [])
}

// The ends of the sentences that tell where a stroke led, from the den to the tree.
const landmarks: [Str; 5] = [
  "of the den.", "beside the den.", "to midstream.", "below the tree.", "of the tree.",
]

// Checks a reply to a turn against what the referee has recorded. `total` is kept by the caller.
fn check_report(reply: Str, game: Insides, rival: Crossing, edit total: Score) {
  crossing = game.crossing
  hers = crossing.steps.last_where(step => step.action is :move(_)) else panic("she has moved")
  if hers.action is :move(:swim(_)) {
    expect reply.contains("{landmarks[crossing.view.position + 2]}\n")
  }

  if crossing.turn is not none {
    paid = crossing.pearls_paid.with_noun("pearl", "pearls")
    expect reply.contains("TREE   {crossing.view.moves_left} move")
    expect reply.contains(" till dark, {paid} paid\n")
    return
  }

  score = scoring.of_crossing(crossing, rival, game.role)
  total.player += score.player
  total.computer += score.computer
  expect reply.contains(
    "Pearls: you {score.player}, the computer in your place {score.computer}."
      + " In all: {total.player} to {total.computer}.\n"
  )
  expect reply.contains(debrief.text(crossing))
  lesson = debrief.lesson(crossing.steps, game.memory, game.number == game.length)
  expect reply.contains("{lesson}\n") == (game.has_tempers)
  best = hindsight.search(crossing.deal, crossing.view.reading)
  advice = hindsight.advice(best, score, game.has_tempers)
  expect reply.contains(advice) == (game.role is :monkey)
  expect reply.contains(scoring.verdict(total)) == (game.number == game.length)
}

test "all through a match, the screen tells the strokes, the pearls and the totals as they are" {
  seed = each(0..5)
  option = each<TemperOption?>(none, :secret)
  var session = Session.new(each(Role.all), seed, 6, option)
  var total = Score {}
  var rng = random.new(seed)
  rivals = computers_match(session)
  _ = session.open()
  while not session.is_over {
    line = rng.choice(Line.all) else panic("there are lines")
    (number, turns) = (peek(session).number, peek(session).crossing.steps.size)
    reply = session.respond(line.text)
    if peek(session).number == number and peek(session).crossing.steps.size > turns {
      check_report(reply, peek(session), rivals[number - 1], edit total)
    }
  }
}
