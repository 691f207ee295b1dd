import random
import ./brim { Deal }
import ./chances
import ./sample_rules

// A policy with lopsided chances, among which are zeros and ones too small to survive rounding.
fn wild_policy(seed: u16) -> Policy {
  var rng = random.new(seed)
  weights: [Int] = [0, 1, 5, 30_000, 60_000]
  var policy: Policy = List.filled(turn_count, [[only_call; lanes]; spots.max_slots])
  for id, turn in turns {
    for edit by_card in policy[id] {
      for edit odds in by_card {
        var drawn: ByMove<chances.Weight> = [0; 3]
        for edit weight in drawn { weight = weights[rng.below(weights.size)] }
        odds = chances.in_proportion(drawn, turn.betting)
      }
    }
  }

  policy
}

// This model plays one deal at a time, and skips nothing. It returns the learner's value.
fn model_walk(
  rules: Rules,
  policy: Policy,
  learner: Seat,
  deal: Deal,
  next: Next,
  reach: Int,
  edit regrets: List<ByMove<ByCard<Int>>>,
  edit plays: List<ByMove<ByCard<Int>>>,
) -> Int {
  if next is :ends(ending) { return ending.winnings(rules, deal, learner) * coin }
  :turn(id) = next else return 0
  betting = turns[id].betting
  card = deal.card(betting.seat)
  odds = policy[id][spots.slot(rules.clue(betting.round, deal.tankard))][card]

  var after = [0; 3]
  for m, move in Move.all {
    var onward = reach
    if betting.seat != learner {
      onward = (reach * odds.of(move)).ceil_div(certain)
      plays[id][m][card] = onward
    }

    after[m] =
      model_walk(rules, policy, learner, deal, turns[id].next[m], onward, edit regrets, edit plays)
  }

  value = Move.all.sum(move => after[Int(move)] * odds.of(move)).floor_div(certain)
  for m, move in Move.all {
    if betting.seat == learner and betting.allows(move) {
      regrets[id][m][card] += ((after[m] - value) * reach).floor_div(certain)
    }
  }

  value
}

fn expect_model_tally(rules: Rules, policy: Policy, learner: Seat, run: Run) {
  var regrets = List.filled(turn_count, [[0; lanes]; 3]), plays = copy regrets
  for rival in run.low..=run.high {
    for own in 1..=rules.cards {
      if own == rival or own == run.tankard or rival == run.tankard { continue }
      (first, second) = if learner is :first { (own, rival) } else { (rival, own) }
      deal = Deal { first, second, tankard: run.tankard }
      _ = model_walk(
        rules,
        policy,
        learner,
        deal,
        :turn(tree.opening),
        certain,
        edit regrets,
        edit plays,
      )
    }
  }

  tally = gather(rules, policy, learner, run)
  for id, turn in turns {
    expected = if turn.betting.seat == learner { regrets[id] } else { plays[id] }
    for m in 0..3 { expect tally.entries[id][m][..] == expected[m][..] }
  }
}

test "all 990 deals tally as they do when played one at a time" {
  policy = wild_policy(1)
  for learner in Seat.all {
    for tankard in 1..=top_card {
      expect_model_tally(brim.default_rules, policy, learner, Run {
        tankard,
        low: 1,
        high: top_card,
      })
    }
  }
}

const some_policy: Policy = wild_policy(2)

test "any run of deals tallies as it does when played one at a time" (learner: Seat, run: Run) {
  expect_model_tally(brim.default_rules, some_policy, learner, run)
}

test "any house's deals tally as they do when played one at a time" (
  rules: Rules,
  learner: Seat,
  card: Card,
) {
  run = Run { tankard: card % rules.cards + 1, low: 1, high: rules.cards }
  expect_model_tally(rules, some_policy, learner, run)
}

test "deals tally as they do one at a time even if everyone always raises, at the highest stakes" {
  policy: Policy = turns.map(turn => {
    [[chances.in_proportion([0, 1, 1 << 20], turn.betting); lanes]; spots.max_slots]
  })

  run = Run { tankard: top_card, low: 1, high: top_card }
  expect_model_tally(sample_rules.dearest, policy, each(Seat.all), run)
}
