// Hindsight beside the computer's pearls, checked by what's on the screen.
import random
import ./playing { opened, play }
import ./screen { between }
import ./session { Session, mixed, peek, session_with, with_deal }
import ./temper_option { TemperOption }

const why = "The computer won more because she read it differently in its own match."

test "he had no way out, though the computer found one" {
  var session = opened(:monkey, 160, 2, :haggler)
  expect play(edit session, ["gaze", "parrot", "s", "", "s", "parrot"]).contains("""


    Taken for a coward, no monkey could have talked his way out with that hand.
    {why}
    Pearls: you 0, the computer in your place 5. In all: 0 to 5.

    """)
}

test "the computer's pearls are explained when they pass the best, and not when they only pass his" {
  var session = opened(:monkey, 69, 5, :haggler)
  first = play(edit session, ["parrot", "s"])
  expect first.contains("""
    In the next crossing she takes him for a boaster.

    Taken for a haggler, you could have won 8 pearls, with these turns:

    """)
  expect first.contains("\nPearls: you 5, the computer in your place 7.")
  expect not first.contains(why)

  expect play(edit session, ["", "pulse branch gaze", "s"]).contains("""
    Taken for a boaster, no monkey could have won more with that hand.
    {why}
    Pearls: you 5, the computer in your place 7.
    """)
}

test "a tie with the best needs no reason, and better turns that still fall short do" {
  var session = opened(:monkey, 3, 5, :haggler)
  expect play(edit session, ["pulse", "parrot"]).contains("""
    Taken for a haggler, no monkey could have talked his way out with that hand.
    Pearls: you 0, the computer in your place 0.
    """)
  expect play(edit session, ["", "pulse", "s"]).contains("""
    Taken for a coward, you could have won 5 pearls, with these turns:
      silent, pulse branch, silent, silent
    {why}
    Pearls: you 0, the computer in your place 6.
    """)
}

test "without tempers, hindsight names no reading" {
  var session = opened(:monkey, 1, 5)
  expect play(edit session, ["branch", "s"])
    .contains("\nThat hand could have won 7 pearls, with these turns:\n")
}

fn number_between(printed: Str, start: Str, end: Str) -> Int {
  between(printed, start, end).to_int() else panic("no number follows {start}")
}

// The most that an ending says the hand could have won, and the sentence that says so. `reading`
// is the one on the crossing's board, if it had one.
fn best_told(ending: Str, reading: Text?) -> (Int, Text) {
  (nobody, subject): (Text, Text) = match reading {
    some(name) => ("Taken for a {name}, no monkey", "Taken for a {name}, you")
    none => ("No monkey", "That hand")
  }

  if ending.contains("his way out") {
    return (0, "{nobody} could have talked his way out with that hand.")
  }

  if ending.contains("could have won more") {
    won = number_between(ending, "Pearls: you ", ",")
    return (won, "{nobody} could have won more with that hand.")
  }

  best = number_between(ending, "could have won ", " ")
  (best, "{subject} could have won {best} pearls, with these turns:")
}

const turns: [Str; 6] = ["pulse", "branch", "gaze", "parrot", "silent", "silent"]

test "however he plays, hindsight names his board's reading, and says why just when it's outdone" {
  set_time_limit(120s)
  option = each<TemperOption?>(none, :haggler, :boaster, :coward, :secret)
  var rng = random.new(1), times_outdone = 0
  for seed in 0..50 {
    var session = Session.new(:monkey, seed, 3, option)
    var reply = session.open()
    loop {
      reading = option.map(_ => between(reply, "She takes you for a ", "."))
      while not reply.contains("Pearls: ") {
        reply = session.respond(rng.choice(turns) else panic("there are turns"))
      }

      (best, sentence) = best_told(reply, reading)
      is_outdone = number_between(reply, "the computer in your place ", ".") > best
      expect reply.contains("\n{why}\nPearls: ") == is_outdone
      expect reply.count(why) == if is_outdone { 1 } else { 0 }
      expect reply.lines().has(sentence)
      if is_outdone { times_outdone += 1 }
      if session.is_over { break }
      reply = session.respond("")
    }
  }

  // Without tempers there's only one reading, so the computer can't pass the best.
  expect (times_outdone > 0) == (option is not none)
}

test "a monkey who types out the advice wins what it promised" {
  var session = session_with(:monkey, mixed), ending = ""
  while not session.is_over { ending = session.respond("silent") }
  lines = ending.lines()
  at = lines.find("That hand could have won 7 pearls, with these turns:") else panic("no advice")

  var again = session_with(:monkey, mixed), printed = ""
  for turn in lines[at + 1].split(',') { printed += again.respond(turn) }
  expect peek(again).total.player == 7
  expect printed.contains("No monkey could have won more with that hand.")
}

test "hindsight goes by what he won in this crossing, and not in earlier ones" {
  var session = opened(:monkey, 1, 2)
  _ = play(edit session, ["branch", "silent", ""])
  expect peek(session).total.player == 5

  session = with_deal(session, mixed)
  expect play(edit session, ["silent", "silent", "pulse", "silent"])
    .contains("No monkey could have won more with that hand.\nPearls: you 7,")
}
