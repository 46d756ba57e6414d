// The scorecard through whole matches, checked by what's on the screen.
import random
import ./crossing { Role }
import ./playing { opened, play }
import ./rulebook
import ./screen { between, squeezed }
import ./temper_option { TemperOption }

// The lines that follow the scorecard's heading, without blank ones and with one space between
// words.
fn card(printed: Str) -> List<Text> {
  lines = squeezed(printed).lines().map(line => Text(line)).filter(line => line != "")
  heading = lines.find_where(line => line.starts_with("crossing heart shore")) else return []
  copy lines[heading + 1..]
}

test "the monkey sees what he has to beat, and then what he won" {
  var session = opened(:monkey, 1, 5)
  expect session.respond("score") == """

      crossing  heart  shore  your pearls  the computer's
             1  tree   -                -               7
        in all                          0               7

    Your turn: show (pulse, branch, gaze) or stay silent?

    """
  expect session.respond("look").contains("5 moves till dark, 0 pearls paid")

  expect card(play(edit session, ["show branch", "silent", "SCORE"]))
    == ["1 tree tree 5 7", "in all 5 7", "Press Enter for the next crossing."]
}

test "with tempers, it has her readings and the marks, and comes unasked before the verdict" {
  var session = opened(:monkey, 1, 3, :secret)
  _ = play(edit session, ["show branch", "silent", "", "silent", "show parrot", "silent", ""])
  expect card(session.respond("score")) == [
    "1 tree tree 5 7 haggler",
    "2 tree den 0 7 boaster",
    "3 tree - - 0 coward",
    "in all 5 14",
    "Marks so far: haggler 2, boaster 3, coward 6.",
    "Your turn: show (pulse, gaze, parrot) or stay silent?",
  ]

  expect play(edit session, ["show gaze", "silent"]).ends_with("""
    Pearls: you 5, the computer in your place 0. In all: 10 to 14.

      crossing  heart  shore  your pearls  the computer's  reading
             1  tree   tree             5               7  haggler
             2  tree   den              0               7  boaster
             3  tree   tree             5               0  coward
        in all                         10              14

    Marks so far: haggler 2, boaster 6, coward 6.

    The computer beats you by 4 pearls.
    The computer's monkey was a coward.
    To play these deals again, use --seed 1 --crossings 3 --temper secret

    """)
}

test "the crocodile has a scorecard too, and leaving prints none" {
  var session = opened(:crocodile, 11, 3)
  _ = play(edit session, ["ask pulse", "swim den", "swim den", "", "swim tree", "swim tree"])
  expect card(session.respond("score")) == [
    "1 tree den -1 38",
    "2 chest tree 0 37",
    "in all -1 75",
    "Press Enter for the next crossing.",
  ]
  expect session.respond("quit")
    == "You leave the river.\nTo play these deals again, use --seed 11 --crossings 3\n"
}

test "until she lands, the crocodile sees neither the heart nor the computer's pearls, even in a sum" {
  var session = opened(:crocodile, 11, 3)
  expect card(session.respond("score"))[..2] == ["1 - - - -", "in all 0 0"]
  _ = play(edit session, ["ask pulse", "swim den", "swim den", "", "swim tree"])
  expect card(session.respond("score"))[..3] == ["1 tree den -1 38", "2 - - - -", "in all -1 38"]
}

test "a part of score isn't a command, and s still means silent" {
  var session = opened(:monkey, 1, 5)
  refusal = session.respond("xyzzy")
  expect refusal.starts_with("I didn't follow that.")
  expect session.respond("sc") == refusal and session.respond("score pulse") == refusal
  expect session.respond("s")
    .starts_with("\nYou say nothing.\nShe pays a pearl. \"Give me your wrist")
}

test "the list of commands names score" { expect rulebook.commands.contains("\nscore ") }

const turns: [Str; 8] = ["pulse", "branch", "gaze", "parrot", "den", "tree", "silent", ""]

// A crossing's heart, shore and pearls, as its ending tells them.
fn told_by(ending: Str) -> Text {
  heart = if ending.contains("The heart was in the tree") { "tree" } else { "chest" }
  shore = if ending.contains("into the dark of the den") { "den" } else { "tree" }
  player = between(ending, "Pearls: you ", ",")
  computer = between(ending, "the computer in your place ", ".")
  "{heart} {shore} {player} {computer}"
}

test "asking changes nothing, and each finished row stays as its ending told it" {
  (role, seed, option) = (each(Role.all), each(0..5), each<TemperOption?>(none, :secret))
  var asking = opened(role, seed, 6, option), quiet = opened(role, seed, 6, option)
  var rng = random.new(seed), told = List<Text>(), reading = "haggler"
  while not quiet.is_over {
    before = card(asking.respond("score"))
    expect before[..told.size] == told

    line = rng.choice(turns) else panic("there are turns")
    reply = asking.respond(line)
    expect reply == quiet.respond(line)
    expect reply.count("crossing  heart") == if quiet.is_over { 1 } else { 0 }
    if not reply.contains("Pearls: ") { continue }

    // What a monkey was shown in mid-river is what the ending then tells.
    [heart, _, _, computer] = told_by(reply).words().list() else panic("there are four cells")
    known: Text = if role is :monkey { "{heart} - - {computer}" } else { "- - - -" }
    last_cell: Text = if option is none { "" } else { " {reading}" }
    expect before[told.size] == "{told.size + 1} {known}{last_cell}"

    told.push("{told.size + 1} {told_by(reply)}{last_cell}")
    after = card(if quiet.is_over { reply } else { asking.respond("score") })
    expect after[..told.size] == told
    expect after[told.size] == "in all " + between(reply, "In all: ", ".").replace(" to ", " ")
    if option is not none {
      expect after[told.size + 1] == "Marks so far: " + between(reply, "Marks in all: ", "\n")
      if not quiet.is_over { reading = between(reply, "she takes him for a ", ".") }
    }
  }

  expect told.size == 6
}
