// Plays the last round of betting, in eight subgames at once. A *subgame* is a tankard and the
// betting before the round. It has its spots to itself, so what's learned is absorbed straight
// away.
must only panic explicitly

import ../brim { Seat }
import ./grid { ByRank, Grid, Rank, Stakes, Sum, rank_count, same_reach }
import ./learning { ByChoice, Fading, Odds, Reach, choice_count }
import ./lifts { double, high, low, negate_to_low, triple }
import ./vec { Vec, all }

// What one seat has learned about these subgames.
pub data Side { regrets: ByRank<ByChoice<Vec>>, odds: ByRank<Odds>, plays: ByRank<ByChoice<Vec>> }

pub spec fn Side.is_under(self, peak: Vec) -> Bool {
  every rank in 0..rank_count { learning.are_under(@regrets[rank], peak) }
}

pub spec fn Side.is_positive(self) -> Bool {
  every rank in 0..rank_count { learning.are_positive(@regrets[rank]) }
}

// All that the deals need to know about one of the rival's cards.
type Rival {
  reach: Reach,
  raise: Vec,
  bet: Vec,
  if_beaten: ShowdownTerms,
  if_better: ShowdownTerms,
}

// The parts that depend on who would win a showdown: the value if the learner raises, lifted
// `double`, and the addends for the rival's turns that face a bet and that don't.
type ShowdownTerms { raised: Vec, facing_bet: Vec, unopposed: Vec }

// Room to work in, which is kept so that it needn't be cleared each time.
pub type Scratch { rivals: ByRank<Rival> }

pub fn Scratch.new() -> Scratch {
  zero = all(0.0)
  terms = ShowdownTerms { raised: zero, facing_bet: zero, unopposed: zero }
  rival = Rival {
    reach: same_reach(0.0),
    raise: zero,
    bet: zero,
    if_beaten: terms,
    if_better: terms,
  }

  Scratch { rivals: [rival; rank_count] }
}

// Plays every deal, adds to the rival's plays and the learner's regrets, and brings the learner's
// odds up to date. `starts` has the chance that the rival plays to the round with each card.
// Returns the largest sum of one turn's regrets.
pub simd fn play(
  learner: Seat,
  stake: Vec,
  starts: [Vec],
  fading: Fading,
  edit sides: [Side; 2],
  edit values: Grid,
  edit scratch: Scratch,
) -> Vec {
  // The loops run to this size, since those with a constant count are unrolled, which is slower.
  require starts.size == rank_count
  claim all(0.0).is_at_most(result) and sides[Int(learner)].is_under(result)
  claim identical(sides[Int(learner.other())].regrets, (old sides)[Int(learner.other())].regrets)

  stakes = Stakes.of(stake, :turned)
  edit rivals = scratch.rivals
  if learner is :first {
    reach = size_up(:first, stakes, starts, fading, edit sides[1], edit rivals)
    play_deals(:first, stakes, rivals, reach, edit sides[0], edit values, starts.size)
  } else {
    reach = size_up(:second, stakes, starts, fading, edit sides[0], edit rivals)
    play_deals(:second, stakes, rivals, reach, edit sides[1], edit values, starts.size)
  }

  // This is a loop of its own, so that the deals don't wait for its divisions.
  edit side = sides[Int(learner)]
  learning.match_all(side.regrets, edit side.odds)
}

// Works out all that depends only on the rival's card, and returns the total of its reaches.
inline fn size_up(
  learner: Seat,
  stakes: Stakes,
  starts: [Vec],
  fading: Fading,
  edit side: Side,
  edit rivals: ByRank<Rival>,
) -> Reach {
  require starts.size == rank_count
  claim identical(side.regrets, old side.regrets)

  var total = same_reach(0.0)
  for rank in 0..starts.size {
    (start, odds) = (starts[rank], side.odds[rank])
    reach = Reach.of(start, odds, learner)
    total += reach
    edit plays = side.plays[rank]
    learning.each_choice(start, reach, odds, (choice, before, chance) => {
      plays[choice] = fading.add_play(plays[choice], before, chance)
    })

    rivals[rank] = Rival {
      reach: grid.nudged(reach),
      raise: low.nudged(-odds.raise),
      bet: low.nudged(if learner is :first { -odds.bet } else { odds.bet }),
      if_beaten: showdown_terms(learner, odds, stakes, stakes),
      if_better: showdown_terms(learner, odds, stakes, -stakes),
    }
  }

  total
}

// `shown` is what the learner wins at a showdown for each stake.
inline fn showdown_terms(
  learner: Seat,
  odds: Odds,
  stakes: Stakes,
  shown: Stakes,
) -> ShowdownTerms {
  bias = if learner is :first { high.bias + triple.bias } else { high.bias }
  unraised = low.addend(-odds.raise, odds.fold.mul_add(stakes.start, all(bias)))
  ShowdownTerms {
    raised: odds.last_call.mul_add(shown.raise - stakes.bet, stakes.bet + all(double.bias)),
    facing_bet: odds.call().mul_add(shown.bet, unraised),
    unopposed: if learner is :first {
      odds.check().mul_add(shown.start, low.addend(-odds.bet, all(high.bias + low.bias)))
    } else {
      low.addend(odds.bet, all(low.bias))
    },
  }
}

// The sums for one of the learner's cards. Moves that end the hand share one, of minus the value of
// their turn.
type Sums { check: Sum, bet: Sum, facing_bet: Sum, raise: Sum, facing_raise: Sum }

inline fn play_deals(
  learner: Seat,
  stakes: Stakes,
  rivals: ByRank<Rival>,
  total: Reach,
  edit side: Side,
  edit values: Grid,
  count: Int,
) {
  require count == rank_count
  claim side.is_positive()

  // Each of the deals is played exactly once.
  claim before Hand.play(own: a, rank: b) { a != b and not Hand.play(own: a, rank: b) called }
  claim Hand.play.calls.size == rank_count * (rank_count - 1)

  bet_lift = if learner is :first { triple } else { low }
  var beaten = same_reach(0.0)
  for own in 0..count {
    invariant every done in 0..own { learning.are_positive(side.regrets[done]) }
    invariant has_played_up_to(own, 0)

    side.regrets.prefetch(own)
    odds = side.odds[own]
    var sums = Sums {
      check: Sum(low),
      bet: Sum(bet_lift),
      facing_bet: Sum(low),
      raise: Sum(triple),
      facing_raise: Sum(low),
    }

    edit row = values[own]
    winning = Hand.of(learner, odds, stakes, stakes)
    for rank in 0..own {
      invariant has_played_up_to(own, rank)

      row[rank] = winning.play(learner, rivals, own, rank, edit sums)
    }

    losing = Hand.of(learner, odds, stakes, -stakes)
    for rank in own + 1..rank_count {
      invariant has_played_up_to(own, rank)

      row[rank] = losing.play(learner, rivals, own, rank, edit sums)
    }

    // `lead` is the reach of the cards that this one beats, less that of the others.
    same = grid.unnudged(rivals[own].reach)
    reach = total - same
    lead = beaten + beaten - reach
    beaten += same

    checked = sums.check.gain(low, reach.unopposed)
    gains: ByChoice<Vec> = [
      if learner is :first { checked } else { lead.unopposed.mul_add(stakes.start, checked) },
      sums.bet.gain(bet_lift, reach.unopposed),
      sums.facing_bet.gain_by_folding(stakes.start, reach.facing_bet),
      lead.facing_bet.mul_add(stakes.bet, sums.facing_bet.gain(low, reach.facing_bet)),
      sums.raise.gain(triple, reach.facing_bet),
      sums.facing_raise.gain_by_folding(stakes.bet, reach.facing_raise),
      lead.facing_raise.mul_add(stakes.raise, sums.facing_raise.gain(low, reach.facing_raise)),
    ]

    learning.absorb(edit side.regrets[own], gains)
  }
}

spec fn has_played_up_to(own: Int, rank: Int) -> Bool {
  Hand.play.calls.size == grid.deal_number(own, rank)
    and every Hand.play(own: a, rank: b) returned _ {
      grid.deal_number(a, b) < grid.deal_number(own, rank)
    }
}

// All that the deals need to know about the learner's card, given who would win a showdown.
// `facing_raise` is minus that turn's value, lifted `low`, and the others are factors and addends.
type Hand { facing_raise: Vec, raise: Vec, facing_bet: Vec, bet: Vec, unopposed: Vec }

inline fn Hand.of(learner: Seat, odds: Odds, stakes: Stakes, shown: Stakes) -> Hand {
  unraised = double.addend(odds.raise, odds.fold.mul_add(-stakes.start, all(high.bias)))
  Hand {
    facing_raise: odds.last_call.mul_add(-(shown.raise + stakes.bet), stakes.bet + all(low.bias)),
    raise: double.nudged(odds.raise),
    facing_bet: odds.call().mul_add(shown.bet, unraised),
    bet: if learner is :first { double.nudged(odds.bet) } else { high.nudged(odds.bet) },
    unopposed: if learner is :first {
      double.addend(odds.bet, all(high.bias))
    } else {
      odds.check().mul_add(shown.start, high.addend(odds.bet, all(high.bias - low.bias)))
    },
  }
}

// Plays one deal, from its last turns back to its first, and returns its value.
inline fn Hand.play(
  self,
  learner: Seat,
  rivals: ByRank<Rival>,
  own: Rank,
  rank: Rank,
  edit sums: Sums,
) -> Vec {
  rival = rivals[rank]
  terms = if rank < own { rival.if_beaten } else { rival.if_better }
  reach = rival.reach
  sums.facing_raise.add(@facing_raise, reach.facing_raise)
  own_bet = @facing_raise.mul_add(rival.raise, terms.facing_bet)

  rival_bet = terms.raised.mul_add(@raise, @facing_bet)
  minus_rival_bet = negate_to_low(rival_bet)
  sums.facing_bet.add(minus_rival_bet, reach.facing_bet)
  sums.raise.add(terms.raised + minus_rival_bet, reach.facing_bet)

  if learner is :first {
    checked = minus_rival_bet.mul_add(rival.bet, terms.unopposed)
    gap = own_bet - checked
    check_gap = negate_to_low(gap.mul_add(@bet, @unopposed))
    sums.check.add(check_gap, reach.unopposed)
    sums.bet.add(gap + check_gap, reach.unopposed)
    checked - check_gap
  } else {
    checked = own_bet.mul_add(@bet, @unopposed)
    sums.check.add(all(high.bias) - checked, reach.unopposed)
    sums.bet.add(own_bet - checked, reach.unopposed)
    (rival_bet - checked).mul_add(rival.bet, checked) + terms.unopposed
  }
}
