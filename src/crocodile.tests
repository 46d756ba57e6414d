import random
import ./crossing { Crossing }
import ./deal { Deal }
import ./monkey

fn opening(shown: [Card]) -> View { View.start().after_showing(shown) }

test "strong evidence sends her straight to a shore" {
  expect choose(opening([Card { topic: :branch, lean: :strong_tree }])) == :swim(:tree)
  expect choose(opening([Card { topic: :parrot, lean: :strong_chest }])) == :swim(:den)
}

test "she pays to question a silent monkey, and takes him home if he stays silent" {
  var view = opening([]), moves = List<Move>()
  while view.shore() is none {
    move = choose(view)
    moves.push(move)
    view = view.after_move(move).after_showing([])
  }

  expect moves == [:ask(:pulse), :ask(:branch), :swim(:den), :swim(:den)]
}

// Every view that she can face, whatever either player does.
fn every_view() -> Set<View> {
  var seen = Set<View>(), waiting: List<View> = [View.start()]
  while waiting.pop() is some(view) {
    var hands: List<List<Card>> = [[]]
    for topic in Topic.all.filter(topic => view.clue(topic) is :silent(_)) {
      hands += hands.flat_map(hand => Lean.all.map(lean => hand + [Card { topic, lean }]))
    }

    for hand in hands {
      heard = view.after_showing(hand)
      if seen.has(heard) { continue }
      seen.add(heard)
      waiting += heard.legal_moves()
        .map(move => heard.after_move(move))
        .filter(next => next.shore() is none)
    }
  }

  seen
}

test "in every view, her move is legal, and does at least as well as heading straight for a shore" {
  var planner = Planner {}
  for view in every_view() {
    plan = planner.best_plan(view)
    expect view.refusal(plan.move) is none
    if view.strokes_to(:tree) <= view.moves_left {
      expect plan.outlook.pearls >= 40 * view.odds().tree
    }

    if view.strokes_to(:den) <= view.moves_left {
      expect plan.outlook.pearls >= 40 * view.odds().chest
    }
  }
}

test "the replies that she plans for account for all of her odds" {
  for view in every_view() {
    for move in view.legal_moves() {
      next = view.after_move(move)
      expect replies(next).sum(reply => reply.weight * next.after_showing(reply.shown).odds().tree)
        == view.odds().tree
    }
  }
}

fn self_play(count: Size) -> List<Crossing> {
  var rng = random.new(2), planner = Planner {}
  List.filled_by(count, _ => {
    var crossing = Crossing.new(Deal.roll(edit rng))
    while crossing.turn is some(role) {
      match role {
        :monkey => crossing.show(monkey.choose(crossing.deal, crossing.view))
        :crocodile => crossing.move(planner.best_plan(crossing.view).move)
      }
    }

    crossing
  })
}

test "when she says 70%, the heart is in the tree about 70% of the time" {
  crossings = self_play(40_000)
  for tenth in 0..10 {
    alike = crossings.filter(crossing => crossing.view.odds().percent() / 10 == tenth)
    said = F64(alike.sum(crossing => crossing.view.odds().percent())) / 100.0
    found = F64(alike.count(crossing => crossing.deal.heart == :tree))

    // This is at least four standard deviations.
    expect (said - found).abs() <= 2.0 * F64(alike.size).sqrt()
  }
}

test "she wins what she planned to, which is well over the 20 pearls of a blind guess" {
  var planner = Planner {}
  start = View.start()
  pearls = replies(start).sum(reply => {
    reply.weight * planner.best_plan(start.after_showing(reply.shown)).outlook.pearls
  })

  planned = F64(pearls) / F64(start.odds().tree + start.odds().chest)

  crossings = self_play(40_000)
  won = crossings.sum(crossing => crossing.score(:crocodile) else panic("they've landed"))
  expect (F64(won) / 40_000.0 - planned).abs() < 0.4
  expect planned > 26.0
}
