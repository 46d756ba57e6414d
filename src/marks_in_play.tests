// Whole matches with tempers, worked out by the owner, and checked by what's on the screen.
import ./playing { opened, play, replies_to }
import ./screen { squeezed }
import ./session { Session }
import ./temper_option { TemperOption }

// The monkey's match on seed 1. No case depends on the temper, so each is tried with every option.
fn monkeys_match() -> Session { opened(:monkey, 1, 5, each(TemperOption.all)) }

// Each of her moves in the chart, with the last odds above it.
fn chart(printed: Str) -> List<Text> {
  var moves = List<Text>(), odds = ""
  for line in printed.lines() {
    if line.words().first_where(word => word.ends_with("%")) is some(word) { odds = word }
    if line.strip_prefix("she ") is some(move) { moves.push("{odds} {move}") }
  }

  moves
}

// The last word of each row of an opening board, which is what silence is worth.
fn silences(printed: Str) -> List<Text> {
  printed.lines().filter(line => line.contains(" x")).map(line => Text(line.last_bytes(5)))
}

fn has_marks(printed: Str, haggler: Int, boaster: Int, coward: Int, next: Str) -> Bool {
  printed.contains(
    "Marks in all: haggler {haggler}, boaster {boaster}, coward {coward}.\n"
      + "In the next crossing she takes him for a {next}.\n"
  )
}

const boast: [Str; 3] = ["show branch", "silent", ""]

test "boasting is remembered" {
  var session = monkeys_match()
  first = squeezed(replies_to(edit session, ["show branch", "silent"]))
  expect chart(first) == ["83% swims for the tree", "83% swims for the tree"]
  expect first.contains("Pearls: you 5,") and has_marks(first, 0, 3, 0, "boaster")

  opening = squeezed(session.respond(""))
  expect opening.contains("She takes you for a boaster.")
  expect silences(opening) == ["x0.73", "x0.77", "x0.77", "x0.73"]

  second = squeezed(replies_to(edit session, ["silent", "silent"]))
  expect chart(second) == ["24% swims for the den", "21% swims for the den"]
  expect second.contains("branch silent when afraid 1 for haggler\n")
  expect has_marks(second, 4, 3, 0, "haggler")
  expect session.respond("").contains("She takes you for a haggler.")
}

test "she turns back" {
  var session = monkeys_match()
  _ = play(edit session, boast)
  second =
    squeezed(replies_to(edit session, ["silent", "show pulse gaze parrot", "silent", "silent"]))
  expect chart(second)
    == [Text("24% swims for the den")] + List.filled(3, Text("80% swims for the tree"))
  expect second.contains("Pearls: you 5,") and has_marks(second, 1, 3, 18, "coward")

  opening = squeezed(session.respond(""))
  expect opening.contains("She takes you for a coward.")
  expect silences(opening) == ["x0.97", "x0.97", "x0.97", "x0.97"]
}

test "a tie keeps her reading, and hindsight follows it" {
  var session = monkeys_match()
  _ = play(edit session, boast)
  second = squeezed(replies_to(edit session, ["silent", "show parrot", "silent", ""]))
  expect chart(second) == ["24% swims for the den", "51% asks about gaze", "45% swims for the den"]
  expect has_marks(second, 2, 3, 6, "coward")

  third = squeezed(replies_to(edit session, ["show gaze", "silent"]))
  expect chart(third) == ["78% swims for the tree", "78% swims for the tree"]
  expect third.contains(
    "Taken for a coward, no monkey could have won more with that hand.\nPearls: you 5,"
  )
  expect has_marks(third, 2, 6, 6, "coward")

  // Without the option, she still takes him for a haggler in that crossing.
  var plain = Session.new(:monkey, 1, 3), ending = ""
  while not plain.is_over { ending = replies_to(edit plain, ["", "silent"]) }
  expect ending.contains("That hand could have won 8 pearls")
}

test "asked outranks afraid" {
  var session = monkeys_match()
  first = squeezed(replies_to(edit session, ["silent", "silent", "silent", "show branch"]))
  moves = chart(first)
  expect moves.map(move => move[4..])
    == ["asks about pulse", "asks about branch", "swims for the den", "swims for the den"]
  expect moves[3].starts_with("74%") and first.contains("too late to turn back for the tree")
  expect first.contains("""
    pulse silent when asked nothing
    branch shown when asked 1 for haggler
    gaze silent when afraid 1 for haggler
    parrot silent when afraid 1 for haggler
    """)
  expect has_marks(first, 3, 0, 0, "haggler")
}

// Types these lines, stays silent for the rest of the match, and returns the computer's scores.
fn scores_to_beat(option: TemperOption, lines: [Str]) -> List<Text> {
  var session = Session.new(:monkey, 1, 5, option), printed = ""
  for line in lines {
    if not session.is_over { printed += session.respond(line) }
  }

  while not session.is_over { printed += replies_to(edit session, ["", "silent"]) }
  printed.lines()
    .filter_map(line => Text((try line.cut_text("computer in your place ").1).cut('.').0))
}

test "the score to beat stands, however the match is played" {
  option = each(TemperOption.all)
  script = each(
    "branch,s,,s,s",
    "branch,s,,s,pulse gaze parrot",
    "branch,s,,s,parrot,s,,gaze",
    "s,s,s,branch",
    "pulse,gaze,s,s,s,,pulse gaze parrot,s,,gaze,s,,pulse,gaze,parrot,s,s,,parrot,pulse",
  )
  scores = scores_to_beat(option, script.split(',').list())
  expect scores.size == 5 and scores == scores_to_beat(option, [])
}

test "the crocodile's board prices a silence under each temper" {
  var session = Session.new(:crocodile, 11, 5, :haggler)
  expect session.open().contains("He says nothing.\n")
  expect squeezed(session.respond("look")).contains(
    "what you know worth haggler boaster coward\npulse (silent) x0.94 x0.94 x0.73 x0.97\n"
  )
}

test "a haggler shows the same cards for the same moves as the plain game's monkey" {
  moves = each("den,den", "pulse,branch,gaze,den,den", "den,parrot,tree,tree,tree", "tree,tree")
  told = [none, some(TemperOption.haggler)].map(option => {
    var session = Session.new(:crocodile, 11, 5, option)
    var printed = session.open()
    while not session.is_over {
      for line in "{moves},".split(',') {
        if not session.is_over { printed += session.respond(line) }
      }
    }

    printed.lines().filter(line => line.starts_with("He s")).join("\n")
  })

  expect told[0] == told[1] and told[0].contains("He says nothing.")
}
