// The temper of the computer's monkey through a whole match, and what a crocodile is told of it.
import ./cards { Place }
import ./monkey
import ./river { View }
import ./screen { squeezed }
import ./session { Session, deals_of, peek }
import ./silence { Temper }
import ./statistics { are_independent, is_plausible, secrets_of }
import ./temper_option { TemperOption }

test "the computer's monkey plays by his temper all match, from the plain game's deals" {
  (option, temper) = each(
    (TemperOption.haggler, Temper.haggler),
    (TemperOption.boaster, Temper.boaster),
    (TemperOption.coward, Temper.coward),
  )
  var session = Session.new(:crocodile, 11, 20, option)
  _ = session.open()
  for deal in deals_of(11, 20) {
    for line in ["gaze", "den", "den"] { _ = session.respond(line) }
    expect peek(session).crossing.deal == deal

    var view = View.start(:haggler)
    for step in peek(session).crossing.steps {
      if step.action is :show(shown) { expect shown == monkey.choose(deal, temper, view) }
      view = step.view
    }

    if not session.is_over { _ = session.respond("") }
  }
}

test "a haggler shows the same cards for the same moves as the plain game's monkey" {
  moves = each("den,den", "pulse,branch,gaze,den,den", "den,parrot,tree,tree,tree", "tree,tree")
  told = [none, some(TemperOption.haggler)].map(option => {
    var session = Session.new(:crocodile, 11, 5, option)
    var printed = session.open()
    while not session.is_over {
      for line in "{moves},".split(',') {
        if not session.is_over { printed += session.respond(line) }
      }
    }

    printed.lines().filter(line => line.starts_with("He s")).join("\n")
  })

  expect told[0] == told[1] and told[0].contains("He says nothing.")
}

test "a secret temper is each of the three a third of the time, and says nothing of any deal" {
  tempers = List.filled_by(3000, seed => peek(Session.new(:monkey, seed, 5, :secret)).temper)
  matches = List.filled_by(3000, seed => deals_of(seed, 5).map(deal => secrets_of(deal)))
  for heart in Place.all {
    seeds = List.filled_by(3000, seed => seed).filter(seed => matches[seed][0][0] == Int(heart))
    for temper in Temper.all {
      expect is_plausible(seeds.count(seed => tempers[seed] == temper), seeds.size, 1.0 / 3.0)
    }
  }

  for number in 0..5 {
    for at in 0..9 {
      expect are_independent(
        List.filled_by(3000, seed => (Int(tempers[seed]), matches[seed][number][at]))
      )
    }
  }
}

test "the crocodile's board prices a silence under each temper" {
  var session = Session.new(:crocodile, 11, 5, :haggler)
  expect session.open().contains("He says nothing.\n")
  expect squeezed(session.respond("look")).contains(
    "what you know worth haggler boaster coward\npulse (silent) x0.94 x0.94 x0.73 x0.97\n"
  )
}
