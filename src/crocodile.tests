import random
import ./cards { Place }
import ./crossing { Crossing }
import ./deal { Deal }
import ./monkey
import ./silence { Temper }

fn opening(shown: [Card]) -> View { View.start(:haggler).after_showing(shown) }

test "strong evidence sends her straight to a shore" {
  expect choose(opening([Card { topic: :branch, lean: :strong_tree }])) == :swim(:tree)
  expect choose(opening([Card { topic: :parrot, lean: :strong_chest }])) == :swim(:den)
}

test "she pays to question a silent monkey, and takes him home if he stays silent" {
  var view = opening([]), moves = List<Move>()
  while view.shore() is none {
    move = choose(view)
    moves.push(move)
    view = view.after_move(move).after_showing([])
  }

  expect moves == [:ask(:pulse), :ask(:branch), :swim(:den), :swim(:den)]
}

test "at exactly even odds, with nothing left to ask, she swims for her den" {
  view = opening([
    Card { topic: :pulse, lean: :mild_tree },
    Card { topic: :branch, lean: :mild_chest },
    Card { topic: :gaze, lean: :mild_tree },
    Card { topic: :parrot, lean: :mild_chest },
  ])
  expect view.odds().tree == view.odds().chest
  expect choose(view) == :swim(:den)
}

// Every view that she can face, whatever either player does.
fn every_view(reading: Temper) -> Set<View> {
  var seen = Set<View>(), waiting: List<View> = [View.start(reading)]
  while waiting.pop() is some(view) {
    var hands: List<List<Card>> = [[]]
    for topic in Topic.all.filter(topic => view.clue(topic) is :silent(_)) {
      hands += hands.flat_map(hand => Lean.all.map(lean => hand + [Card { topic, lean }]))
    }

    for hand in hands {
      heard = view.after_showing(hand)
      if seen.has(heard) { continue }
      seen.add(heard)
      waiting += heard.legal_moves()
        .map(move => heard.after_move(move))
        .filter(next => next.shore() is none)
    }
  }

  seen
}

test "in every view, her move is legal, and does at least as well as heading straight for a shore" {
  var planner = Planner {}
  for view in every_view(each(Temper.all)) {
    plan = planner.best_plan(view)
    expect view.refusal(plan.move) is none
    if view.strokes_to(:tree) <= view.moves_left {
      expect plan.outlook.pearls >= 40 * view.odds().tree
    }

    if view.strokes_to(:den) <= view.moves_left {
      expect plan.outlook.pearls >= 40 * view.odds().chest
    }
  }
}

test "the replies that she plans for account for all of her odds" {
  for view in every_view(each(Temper.all)) {
    for move in view.legal_moves() {
      next = view.after_move(move)
      expect replies(next).sum(reply => reply.weight * next.after_showing(reply.shown).odds().tree)
        == view.odds().tree
    }
  }
}

// A plain model of her choice, in chances and averages. It shares the rules of the river and the
// odds with the planner, and nothing else.
data Average { pearls: F64, moves: F64 }

type Model { best: Map<View, Average> = Map() }

// Two averages that differ at all do so by at least 1 / (2 * 200^4), which is far more than this.
const rounding_error = 1.0e-11

// Each set of cards that he may show on his turn, with its chance if the heart is in that place.
fn chances_of_showing(view: View, heart: Place) -> List<(List<Card>, F64)> {
  var all: List<(List<Card>, F64)> = [([], 1.0)]
  for topic in Topic.all {
    :silent(earlier) = view.clue(topic) else continue
    var quiet_so_far = 10 * topic.blanks(heart), quiet_now = quiet_so_far
    var outcomes = List<(List<Card>, Int)>()
    for lean in Lean.all {
      card = Card { topic, lean }
      was_hidden = card.copies(heart) * still_hidden(view.reading, lean, earlier)
      stays_hidden = card.copies(heart) * still_hidden(view.reading, lean, view.pressure(topic))
      quiet_so_far += was_hidden
      quiet_now += stays_hidden
      if stays_hidden < was_hidden { outcomes.push(([card], was_hidden - stays_hidden)) }
    }

    outcomes.push(([], quiet_now))
    all = all.flat_map(((shown, chance)) => outcomes.map(((more, count)) => {
      (shown + more, chance * F64(count) / F64(quiet_so_far))
    }))
  }

  all
}

fn Model.average_after(edit self, view: View, move: Move) -> Average {
  var average = Average { pearls: if move is :ask(_) { -1.0 } else { 0.0 }, moves: 1.0 }
  (odds, next) = (view.odds(), view.after_move(move))
  for heart in Place.all {
    belief = F64(if heart is :tree { odds.tree } else { odds.chest }) / F64(odds.tree + odds.chest)
    if next.shore() is some(shore) {
      if (shore is :tree) == (heart is :tree) { average.pearls += 40.0 * belief }
      continue
    }

    for (shown, chance) in chances_of_showing(next, heart) {
      later = @best_average(next.after_showing(shown))
      average.pearls += belief * chance * later.pearls
      average.moves += belief * chance * later.moves
    }
  }

  average
}

// The most pearls that she can average, and the fewest moves that it takes to.
fn Model.best_average(edit self, view: View) -> Average {
  if @best.get(view) is some(known) { return known }

  averages = view.legal_moves().map(move => @average_after(view, move))
  richest = averages.max_by(average => average.pearls) else panic("she has a move")
  tied = averages.filter(average => average.pearls > richest.pearls - rounding_error)
  quickest = tied.min_by(average => average.moves) else panic("the richest is among them")
  @best[view] = quickest
  quickest
}

test "in every view, her move wins the most pearls on average, and is the quickest that does" {
  var planner = Planner {}, model = Model {}
  for view in every_view(each(Temper.all)) {
    hers = model.average_after(view, planner.best_plan(view).move)
    best = model.best_average(view)
    expect (hers.pearls - best.pearls).abs() < rounding_error
    expect (hers.moves - best.moves).abs() < rounding_error
  }
}

// The computer plays itself on random deals, and she has read his temper rightly. Unlike
// `scoring.self_play`, this keeps one planner for every move, which makes 40,000 crossings quick.
fn sample_crossings(temper: Temper, count: Size) -> List<Crossing> {
  var rng = random.new(2), planner = Planner {}
  List.filled_by(count, _ => {
    var crossing = Crossing.new(Deal.roll(edit rng), temper)
    while crossing.turn is some(role) {
      match role {
        :monkey => crossing.show(monkey.choose(crossing.deal, temper, crossing.view))
        :crocodile => crossing.move(planner.best_plan(crossing.view).move)
      }
    }

    crossing
  })
}

test "when she says 70%, the heart is in the tree about 70% of the time" {
  crossings = sample_crossings(each(Temper.all), 40_000)
  for tenth in 0..10 {
    alike = crossings.filter(crossing => crossing.view.odds().percent() / 10 == tenth)
    said = F64(alike.sum(crossing => crossing.view.odds().percent())) / 100.0
    found = F64(alike.count(crossing => crossing.deal.heart == :tree))

    // This is at least four standard deviations.
    expect (said - found).abs() <= 2.0 * F64(alike.size).sqrt()
  }
}

test "she wins what she planned to, which is well over the 20 pearls of a blind guess" {
  var planner = Planner {}
  start = View.start(each(Temper.all))
  pearls = replies(start).sum(reply => {
    reply.weight * planner.best_plan(start.after_showing(reply.shown)).outlook.pearls
  })

  planned = F64(pearls) / F64(start.odds().tree + start.odds().chest)

  crossings = sample_crossings(start.reading, 40_000)
  won = crossings.sum(crossing => crossing.score(:crocodile) else panic("they've landed"))
  expect (F64(won) / 40_000.0 - planned).abs() < 0.4
  expect planned > 26.0
}
