// Plays one of the first two rounds of betting, in eight subgames at once, from what each deal is
// worth in the round after it. Several tankards share these spots, so the gains are only gathered.
must only panic explicitly

import ../brim { Seat }
import ./grid { ByRank, Rank, Stakes, Sum, rank_count, same_reach }
import ./layout { ByRoute, Route, called, checked_through, raised, route_count }
import ./learning { ByChoice, Odds, Reach, both, rounder }
import ./lifts { Lift, double, high, low, negate_to_low, triple }
import ./vec { Vec, all, transposed, width }

// Returns the chance that the rival plays on to the next round by each route.
pub inline fn onward(start: Vec, odds: Odds, learner: Seat) -> ByRoute<Vec> {
  reach = Reach.of(start, odds, learner)
  var starts = [all(0.0); route_count]
  starts[checked_through] = both(start, odds.check())
  starts[called(learner)] = both(reach.unopposed, odds.call())
  starts[raised(learner)] = reach.facing_raise
  starts[called(learner.other())] = reach.facing_bet
  starts[raised(learner.other())] = both(reach.facing_bet, odds.last_call)
  starts
}

// Multiplies a lifted number by a chance, and adds `rest`.
type Blend { factor: Vec, addend: Vec }

inline fn Blend.new(lift: Lift, chance: Vec, rest: Vec) -> Blend {
  Blend { factor: lift.nudged(chance), addend: lift.addend(chance, rest) }
}

inline fn Blend.of(self, lifted: Vec) -> Vec { lifted.mul_add(@factor, @addend) }

// A turn that faces a bet has two products, whose sum isn't rounded until `bias` is added to it.
// The lifted one brings the half that makes that round down.
type Answer { call: Vec, raise: Blend }

inline fn Answer.of(self, if_called: Vec, if_raised: Vec, bias: F64) -> Vec {
  (if_called - all(high.bias)).mul_add(@call, @raise.of(if_raised)) + all(bias)
}

// How a seat that holds one card works out the value of each of its turns.
type Turns { unopposed: Blend, facing_bet: Answer, facing_raise: Blend }

inline fn own_turns(odds: Odds, stakes: Stakes) -> Turns {
  given_up = odds.last_fold().mul_add(-stakes.bet, all(high.bias - low.bias))
  Turns {
    unopposed: Blend(double, odds.bet, all(high.bias)),
    facing_bet: Answer {
      call: odds.call(),
      raise: Blend(high, odds.raise, odds.fold * -stakes.start),
    },
    facing_raise: Blend(high, odds.last_call, given_up),
  }
}

inline fn rival_turns(odds: Odds, stakes: Stakes, learner: Seat) -> Turns {
  given_up = odds.last_fold().mul_add(stakes.bet, all(high.bias))
  Turns {
    unopposed: if learner is :first {
      Blend(low, odds.check(), all(high.bias + 2.0 * low.bias))
    } else {
      Blend(high, odds.check(), all(high.bias + low.bias))
    },
    facing_bet: Answer {
      call: odds.call(),
      raise: Blend(low, -odds.raise, odds.fold * stakes.start),
    },
    facing_raise: Blend(high, odds.last_call, given_up),
  }
}

type Rival { nudged_reach: Reach, turns: Turns }

// Room to work in, which is kept so that it needn't be cleared each time.
pub type Scratch { rivals: ByRank<Rival> }

pub fn Scratch.new() -> Scratch {
  blend = Blend { factor: all(0.0), addend: all(0.0) }
  answer = Answer { call: all(0.0), raise: blend }
  turns = Turns { unopposed: blend, facing_bet: answer, facing_raise: blend }
  Scratch { rivals: [Rival { nudged_reach: same_reach(0.0), turns }; rank_count] }
}

type Sums { check: Sum, bet: Sum, fold: Sum, call: Sum, raise: Sum, last_fold: Sum, last_call: Sum }

// Plays every deal, and sets the learner's `gains`, which has a vector of the choices for each rank
// and subgame. `starts` has the chance that the rival plays to
// the round with each card. `value_after` and `keep` pass values that are lifted `high`, and take
// the learner's rank and then the rival's.
pub inline fn gather(
  learner: Seat,
  stakes: Stakes,
  starts: [Vec],
  odds: [ByRank<Odds>; 2],
  edit gains: [Vec],
  edit scratch: Scratch,
  value_after: fn(Route, Rank, Rank) -> Vec,
  keep: fn(Rank, Rank, Vec),
) {
  // The loops run to this size, since those with a constant count are unrolled, which is slower.
  require starts.size == rank_count, gains.size == rank_count * width

  // Each of the deals is played exactly once.
  claim before play_deal(own: a, rank: b) { a != b and not play_deal(own: a, rank: b) called }
  claim play_deal.calls.size == rank_count * (rank_count - 1)

  var total = same_reach(0.0)
  for rank, start in starts {
    chances = odds[Int(learner.other())][rank]
    reach = Reach.of(start, chances, learner)
    total += reach
    scratch.rivals[rank] = Rival {
      nudged_reach: grid.nudged(reach),
      turns: rival_turns(chances, stakes, learner),
    }
  }

  for own in 0..starts.size {
    invariant has_played_up_to(own, 0)

    turns = own_turns(odds[Int(learner)][own], stakes)
    sum = Sum(low)
    var sums = Sums {
      check: sum,
      bet: Sum(triple),
      fold: sum,
      call: sum,
      raise: sum,
      last_fold: sum,
      last_call: sum,
    }

    for other in 0..starts.size - 1 {
      invariant has_played_up_to(own, other + Int(other >= own))

      rank = other + Int(other >= own)
      keep(own, rank, play_deal(learner, turns, scratch.rivals, own, rank, value_after, edit sums))
    }

    reach = total - grid.unnudged(scratch.rivals[own].nudged_reach)
    by_lane = transposed([
      sums.check.gain(low, reach.unopposed) - all(rounder),
      sums.bet.gain(triple, reach.unopposed) - all(rounder),
      sums.fold.gain_by_folding(stakes.start, reach.facing_bet) - all(rounder),
      sums.call.gain(low, reach.facing_bet) - all(rounder),
      sums.raise.gain(low, reach.facing_bet) - all(rounder),
      sums.last_fold.gain_by_folding(stakes.bet, reach.facing_raise) - all(rounder),
      sums.last_call.gain(low, reach.facing_raise) - all(rounder),
      all(0.0),
    ])

    for k in 0..width { gains[own * width + k] = by_lane[k] }
  }
}

spec fn has_played_up_to(own: Int, rank: Int) -> Bool {
  play_deal.calls.size == grid.deal_number(own, rank)
    and every play_deal(own: a, rank: b) returned _ {
      grid.deal_number(a, b) < grid.deal_number(own, rank)
    }
}

// Plays one deal, from its last turns back to its first, and returns its value. Each of the
// learner's turns has a bias that leaves the gaps between it and its moves lifted `low`.
inline fn play_deal(
  learner: Seat,
  turns: Turns,
  rivals: ByRank<Rival>,
  own: Rank,
  rank: Rank,
  value_after: fn(Route, Rank, Rank) -> Vec,
  edit sums: Sums,
) -> Vec {
  rival = rivals[rank]
  reach = rival.nudged_reach
  after = [
    value_after(0, own, rank),
    value_after(1, own, rank),
    value_after(2, own, rank),
    value_after(3, own, rank),
    value_after(4, own, rank),
  ]

  // The learner bets, and the rival may raise.
  facing_raise = turns.facing_raise.of(after[raised(learner)])
  minus_facing_raise = all(high.bias) - facing_raise
  sums.last_fold.add(minus_facing_raise, reach.facing_raise)
  sums.last_call.add(after[raised(learner)] - facing_raise, reach.facing_raise)
  bias = high.bias + (if learner is :first { triple.bias } else { double.bias })
  own_bet = rival.turns.facing_bet.of(after[called(learner)], minus_facing_raise, bias)

  // The rival bets, and the learner may raise.
  if_called = after[called(learner.other())]
  if_raised = rival.turns.facing_raise.of(after[raised(learner.other())])
  rival_bet = turns.facing_bet.of(if_called, if_raised, high.bias - low.bias)
  minus_rival_bet = all(high.bias) - rival_bet
  sums.fold.add(minus_rival_bet, reach.facing_bet)
  sums.call.add(if_called - rival_bet, reach.facing_bet)
  sums.raise.add(if_raised - rival_bet, reach.facing_bet)

  // Nobody has bet yet.
  checked = if learner is :first {
    rival.turns.unopposed.of(after[checked_through] - rival_bet) - minus_rival_bet
  } else {
    after[checked_through]
  }

  gap = own_bet - checked
  check_gap = negate_to_low(turns.unopposed.of(gap))
  sums.check.add(check_gap, reach.unopposed)
  sums.bet.add(gap + check_gap, reach.unopposed)
  unopposed = checked - check_gap
  if learner is :first { return unopposed }
  rival.turns.unopposed.of(unopposed + minus_rival_bet) - minus_rival_bet
}
