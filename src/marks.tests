import ./cards { Card }
import ./crossing { Crossing }
import ./deal { Deal }

// The totals for haggler, boaster and coward, worked out from the actions and not from the views.
fn plain_totals(steps: [Step]) -> [Int; 3] {
  var totals = [0; 3]
  for topic in Topic.all {
    var strokes = 0, was_afraid = false, was_asked = false, was_shown = false
    for step in steps {
      match step.action {
        :move(:ask(about)) => if about == topic { was_asked = true }
        :move(:swim(shore)) => strokes += if shore is :den { -1 } else { 1 }
        :show(shown) => {
          if strokes == -1 { was_afraid = true }
          was_shown = shown.any(card => card.topic == topic)
        }
      }

      if was_shown { break }
    }

    if was_shown and was_asked {
      totals[0] += 1
    } else if was_shown and was_afraid {
      totals[2] += 6
    } else if was_shown {
      totals[1] += 3
    } else if was_afraid and not was_asked {
      totals[0] += 1
    }
  }

  totals
}

// Checks every way that the crossing can go on from his turn, and returns how many there are.
fn check_every_ending(crossing: Crossing) -> Int {
  if crossing.turn is none {
    expect Memory.new().after(crossing.steps).totals == plain_totals(crossing.steps)
    return 1
  }

  var choices: List<List<Card>> = [[]], endings = 0
  for card in crossing.deal.hand().filter(card => crossing.view.clue(card.topic) is :silent(_)) {
    choices += choices.map(shown => shown + [card])
  }

  for shown in choices {
    var heard = copy crossing
    heard.show(shown) catch _ { panic("he holds these") }
    for move in heard.view.legal_moves() {
      var next = copy heard
      next.move(move) catch _ { panic("it's legal") }
      endings += check_every_ending(next)
    }
  }

  endings
}

const full_hand = Deal {
  heart: :tree,
  draws: [:strong_tree, :mild_tree, :mild_chest, :strong_chest],
  nerves: [0; 4],
}

test "however a crossing goes, it earns the marks that the rule gives" {
  expect check_every_ending(Crossing.new(full_hand, each(Temper.all))) > 10_000
}

// The steps of a crossing in which he shows these topics at once, and she swims for the tree.
fn boasting(topics: [Topic]) -> List<Step> {
  var crossing = Crossing.new(full_hand, :haggler)
  for shown in [full_hand.cards_on(topics), []] {
    crossing.show(shown)
    crossing.move(:swim(:tree))
  }

  crossing.steps
}

test "marks add up, and she takes him for the temper with the most" {
  memory = Memory { totals: [4, 0, 1], reading: :haggler }
  expect memory.after(boasting([:gaze])) == Memory { totals: [4, 3, 1], reading: :haggler }
  expect memory.after(boasting([:gaze, :pulse])) == Memory { totals: [4, 6, 1], reading: :boaster }
}

test "in a tie she keeps her reading, if it's among the leaders" {
  reading = each(Temper.haggler, Temper.coward)
  expect Memory { totals: [6, 3, 6], reading }.after(boasting([:gaze]))
    == Memory { totals: [6, 6, 6], reading }
}

// The steps of a crossing in which she swims for the den, and he shows these topics on his two
// turns.
fn frightened(calm: [Topic], afraid: [Topic]) -> List<Step> {
  var crossing = Crossing.new(full_hand, :haggler)
  for topics in [calm, afraid] {
    crossing.show(full_hand.cards_on(topics))
    crossing.move(:swim(:den))
  }

  crossing.steps
}

test "in a tie between the other two, she prefers haggler, and then boaster" {
  expect Memory { totals: [6, 7, 3], reading: :boaster }.after(frightened([], [:gaze]))
    == Memory { totals: [9, 7, 9], reading: :haggler }
  expect Memory { totals: [3, 3, 5], reading: :coward }.after(frightened([:pulse], []))
    == Memory { totals: [6, 6, 5], reading: :haggler }
  expect Memory { totals: [3, 3, 0], reading: :haggler }.after(frightened([:pulse], [:gaze]))
    == Memory { totals: [5, 6, 6], reading: :boaster }
}
