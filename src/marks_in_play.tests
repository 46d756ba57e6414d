// The marks that she gives in a match with tempers, and the readings that they lead to. The cases
// with odds and totals in them were worked out by the owner.
import ./deal { Deal }
import ./playing { opened, play, replies_to }
import ./screen { squeezed }
import ./session { Session, computers_match, mixed, peek, with_deal }
import ./temper_option { TemperOption }

// The monkey's match on seed 1. No case depends on the temper, so each is tried with every option.
fn monkeys_match() -> Session { opened(:monkey, 1, 5, each(TemperOption.all)) }

// Each of her moves in the chart, with the last odds above it.
fn chart(printed: Str) -> List<Text> {
  var moves = List<Text>(), odds = ""
  for line in printed.lines() {
    if line.words().first_where(word => word.ends_with("%")) is some(word) { odds = word }
    if line.strip_prefix("she ") is some(move) { moves.push("{odds} {move}") }
  }

  moves
}

// The last word of each row of an opening board, which is what silence is worth.
fn silences(printed: Str) -> List<Text> {
  printed.lines().filter(line => line.contains(" x")).map(line => Text(line.last_bytes(5)))
}

fn has_marks(printed: Str, haggler: Int, boaster: Int, coward: Int, next: Str) -> Bool {
  printed.contains(
    "Marks in all: haggler {haggler}, boaster {boaster}, coward {coward}.\n"
      + "In the next crossing she takes him for a {next}.\n"
  )
}

const boast: [Str; 3] = ["show branch", "silent", ""]

test "boasting is remembered" {
  var session = monkeys_match()
  first = squeezed(replies_to(edit session, ["show branch", "silent"]))
  expect chart(first) == ["83% swims for the tree", "83% swims for the tree"]
  expect first.contains("Pearls: you 5,") and has_marks(first, 0, 3, 0, "boaster")

  opening = squeezed(session.respond(""))
  expect opening.contains("She takes you for a boaster.")
  expect silences(opening) == ["x0.73", "x0.77", "x0.77", "x0.73"]

  second = squeezed(replies_to(edit session, ["silent", "silent"]))
  expect chart(second) == ["24% swims for the den", "21% swims for the den"]
  expect second.contains("branch silent when afraid 1 for haggler\n")
  expect has_marks(second, 4, 3, 0, "haggler")
  expect session.respond("").contains("She takes you for a haggler.")
}

test "she turns back" {
  var session = monkeys_match()
  _ = play(edit session, boast)
  second =
    squeezed(replies_to(edit session, ["silent", "show pulse gaze parrot", "silent", "silent"]))
  expect chart(second)
    == [Text("24% swims for the den")] + List.filled(3, Text("80% swims for the tree"))
  expect second.contains("Pearls: you 5,") and has_marks(second, 1, 3, 18, "coward")

  opening = squeezed(session.respond(""))
  expect opening.contains("She takes you for a coward.")
  expect silences(opening) == ["x0.97", "x0.97", "x0.97", "x0.97"]
}

test "a tie keeps her reading, and hindsight follows it" {
  var session = monkeys_match()
  _ = play(edit session, boast)
  second = squeezed(replies_to(edit session, ["silent", "show parrot", "silent", ""]))
  expect chart(second) == ["24% swims for the den", "51% asks about gaze", "45% swims for the den"]
  expect has_marks(second, 2, 3, 6, "coward")

  third = squeezed(replies_to(edit session, ["show gaze", "silent"]))
  expect chart(third) == ["78% swims for the tree", "78% swims for the tree"]
  expect third.contains(
    "Taken for a coward, no monkey could have won more with that hand.\nPearls: you 5,"
  )
  expect has_marks(third, 2, 6, 6, "coward")

  // Without the option, she still takes him for a haggler in that crossing.
  var plain = Session.new(:monkey, 1, 3), ending = ""
  while not plain.is_over { ending = replies_to(edit plain, ["", "silent"]) }
  expect ending.contains("That hand could have won 8 pearls")
}

test "asked outranks afraid" {
  var session = monkeys_match()
  first = squeezed(replies_to(edit session, ["silent", "silent", "silent", "show branch"]))
  moves = chart(first)
  expect moves.map(move => move[4..])
    == ["asks about pulse", "asks about branch", "swims for the den", "swims for the den"]
  expect moves[3].starts_with("74%") and first.contains("too late to turn back for the tree")
  expect first.contains("""
    pulse silent when asked nothing
    branch shown when asked 1 for haggler
    gaze silent when afraid 1 for haggler
    parrot silent when afraid 1 for haggler
    """)
  expect has_marks(first, 3, 0, 0, "haggler")
}

// Plays a crossing in which the monkey shows these topics at once, and then stays silent.
fn show_at_once(edit session: Session, topics: Str) {
  _ = session.respond(topics)
  while peek(session).crossing.turn is not none { _ = session.respond("silent") }
}

test "she learns from a boast only with the option, whatever temper it names" {
  option = each<TemperOption?>(none, :haggler, :boaster, :coward, :secret)
  var session = Session.new(:monkey, 1, 2, option)
  show_at_once(edit session, "branch")
  expect peek(session).crossing.view.reading == :haggler
  _ = session.respond("")
  expect peek(session).crossing.view.reading == if option is none { :haggler } else { :boaster }
}

test "she learns the same, whatever the heart and the cards that he kept back" (other: Deal) {
  var twin = other
  twin.draws[0] = mixed.draws[0]
  memories = [mixed, twin].map(deal => {
    var session = with_deal(Session.new(:monkey, 0, 1, :secret), deal)
    show_at_once(edit session, "pulse")
    peek(session).memory
  })

  expect memories[0] == memories[1]
}

test "over a long match, the computer's crocodile comes to read each temper rightly" {
  option = each(TemperOption.haggler, TemperOption.boaster, TemperOption.coward)
  session = Session.new(:crocodile, each(0..3), 100, option)
  expect computers_match(session).last()?.view.reading == peek(session).temper
}

test "looking again at an ending gives the same chart and marks, though her reading has changed" {
  var session = Session.new(:monkey, 1, 2, :secret)
  _ = session.respond("branch")
  ending = session.respond("silent")
  again = session.respond("look").trim_suffix("Press Enter for the next crossing.\n")
  expect again.contains("she takes him for a boaster") and ending.contains(again)
}

test "a player who is the crocodile is given the reading from her own crossings" {
  // He shows every card beside the den, and this player goes there, though the computer doesn't.
  deal = Deal { heart: :tree, draws: [:strong_tree; 4], nerves: [5; 4] }
  var session = with_deal(Session.new(:crocodile, 0, 2, :coward), deal)
  _ = session.open()
  for line in ["den", "den"] { _ = session.respond(line) }
  expect peek(session).rival_memory.reading == :haggler
  expect session.respond("").contains("you take him for a coward.")
}
