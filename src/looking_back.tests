// Hindsight beside the computer's pearls, checked by what's on the screen.
import ./session { Session }
import ./temper_option { TemperOption }

fn opened(seed: Int, length: Int, option: TemperOption?) -> Session {
  var session = Session.new(:monkey, seed, length, option)
  _ = session.open()
  session
}

// Types each line, and returns the last reply.
fn play(edit session: Session, lines: [Str]) -> Text {
  var reply = ""
  for line in lines { reply = session.respond(line) }
  reply
}

const why = "The computer won more because she read it differently in its own match."

test "he had no way out, though the computer found one" {
  var session = opened(160, 2, :haggler)
  expect play(edit session, ["gaze", "parrot", "s", "", "s", "parrot"]).contains("""


    Taken for a coward, no monkey could have talked his way out with that hand.
    {why}
    Pearls: you 0, the computer in your place 5. In all: 0 to 5.

    """)
}

test "the computer's pearls are explained when they pass the best, and not when they only pass his" {
  var session = opened(69, 5, :haggler)
  first = play(edit session, ["parrot", "s"])
  expect first.contains("""
    In the next crossing she takes him for a boaster.

    Taken for a haggler, you could have won 8 pearls, with these turns:

    """)
  expect first.contains("\nPearls: you 5, the computer in your place 7.")
  expect not first.contains(why)

  expect play(edit session, ["", "pulse branch gaze", "s"]).contains("""
    Taken for a boaster, no monkey could have won more with that hand.
    {why}
    Pearls: you 5, the computer in your place 7.
    """)
}

test "a tie with the best needs no reason, and better turns that still fall short do" {
  var session = opened(3, 5, :haggler)
  expect play(edit session, ["pulse", "parrot"]).contains("""
    Taken for a haggler, no monkey could have talked his way out with that hand.
    Pearls: you 0, the computer in your place 0.
    """)
  expect play(edit session, ["", "pulse", "s"]).contains("""
    Taken for a coward, you could have won 5 pearls, with these turns:
      silent, pulse branch, silent, silent
    {why}
    Pearls: you 0, the computer in your place 6.
    """)
}

test "without tempers, hindsight names no reading" {
  var session = opened(1, 5, none)
  expect play(edit session, ["branch", "s"])
    .contains("\nThat hand could have won 7 pearls, with these turns:\n")
}
