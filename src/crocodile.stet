// The computer's crocodile. She's given only a View, so she can't look at the heart, the hand or
// his temper. She searches every way that the crossing could go under her reading of him, and makes
// the move that wins the most pearls on average.
import ./cards { Card, Lean, Topic }
import ./river { Move, View, question_price, right_shore_prize }
import ./silence { still_hidden }

// What the rest of a crossing brings her, added up over all the ways that the view's odds count.
// Dividing by their total would give averages, but whole numbers keep ties exact.
data Outlook { pearls: Int, moves: Int }

// Between plans that win the same, she takes the quicker one, so she never dawdles.
fn Outlook.beats(self, other: Outlook) -> Bool { (@pearls, -@moves) > (other.pearls, -other.moves) }

data Plan { move: Move, outlook: Outlook }

// Something that the monkey may do on his turn. The next view's odds count a shown card only by its
// copies, so `weight` supplies the chances of his showing those cards just now.
data Reply { shown: List<Card>, weight: Int }

fn replies(view: View) -> List<Reply> {
  var all: List<Reply> = [Reply { shown: [], weight: 1 }]
  for topic in Topic.all {
    :silent(earlier) = view.clue(topic) else continue
    without_topic = copy all
    for lean in Lean.all {
      chance = still_hidden(view.reading, lean, earlier)
        - still_hidden(view.reading, lean, view.pressure(topic))
      if chance == 0 { continue }
      for reply in without_topic {
        all.push(Reply {
          shown: reply.shown + [Card { topic, lean }],
          weight: reply.weight * chance,
        })
      }
    }
  }

  all
}

// The plans that are already worked out, since many orders of play lead to the same view.
type Planner { plans: Map<View, Plan> = Map() }
  claim every view, plan in @plans { view.refusal(plan.move) is none }

fn Planner.best_plan(edit self, view: View) -> Plan {
  claim view.refusal(result.move) is none
  decreases (view.moves_left, 1)

  if @plans.get(view) is some(known) { return known }

  var best: Plan? = none
  for move in view.legal_moves() {
    invariant if best is some(plan) { view.refusal(plan.move) is none }

    outlook = @outlook_of(view, move)
    if best is some(plan) and not outlook.beats(plan.outlook) { continue }
    best = Plan { move, outlook }
  }

  chosen = best else panic("until they land, she has a legal move")
  @plans[view] = chosen
  chosen
}

fn Planner.outlook_of(edit self, view: View, move: Move) -> Outlook {
  decreases (view.moves_left, 0)

  odds = view.odds()
  ways = odds.tree + odds.chest
  var outlook = Outlook {
    pearls: if move is :ask(_) { -question_price * ways } else { 0 },
    moves: ways,
  }

  next = view.after_move(move)
  if next.shore() is some(shore) {
    outlook.pearls += right_shore_prize * odds.on(shore.right_for)
    return outlook
  }

  for reply in replies(next) {
    later = @best_plan(next.after_showing(reply.shown)).outlook
    outlook.pearls += reply.weight * later.pearls
    outlook.moves += reply.weight * later.moves
  }

  outlook
}

pub fn choose(view: View) -> Move {
  require view.shore() is none

  // The referee never refuses her.
  claim view.refusal(result) is none
  claim terminates

  var planner = Planner {}
  planner.best_plan(view).move
}
