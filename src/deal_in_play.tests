// The deals of a whole match, and how they follow from its seed.
import ./crossing { Role }
import ./deal { Deal }
import ./session { Session, deals_of, peek }
import ./statistics { are_independent, is_plausible, secrets_of }

test "no deal comes round again, in the same match or in one with a nearby seed" {
  deals = [-1, 0, 1, 2, 1 << 32].flat_map(seed => deals_of(seed, 40))
  expect Set.of(deals).size == 200
}

// A seed is only too long to search for if the deals use all of it.
test "every bit of the seed changes the deals" {
  deals = List.filled_by(63, bit => deals_of(1 << bit, 1)[0]) + deals_of(0, 1)
  expect Set.of(deals).size == 64
}

test "every crossing rolls the heart evenly, and its secrets say nothing of a later one's" {
  matches = List.filled_by(2000, seed => deals_of(seed, 5).map(deal => secrets_of(deal)))
  for later in 0..5 {
    expect is_plausible(matches.count(secrets => secrets[later][0] == 0), matches.size, 0.5)
    for earlier in 0..later {
      for at in 0..9 {
        expect are_independent(matches.map(secrets => (secrets[earlier][at], secrets[later][at])))
      }
    }
  }
}

test "the deals go by the seed, and not by the role, the match's length or the play" {
  (role, line) = each((Role.monkey, "silent"), (Role.crocodile, "den"), (Role.crocodile, "tree"))
  var session = Session.new(role, 11, 3), played = List<Deal>()
  _ = session.open()
  loop {
    _ = session.respond(if peek(session).number == 2 { "gaze" } else { "look" })
    while peek(session).crossing.turn is not none { _ = session.respond(line) }
    played.push(peek(session).crossing.deal)
    if session.is_over { break }
    _ = session.respond("")
  }

  expect played == deals_of(11, 5)[..3]
}
