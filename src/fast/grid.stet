// The deals that have one tankard, and the sums of regrets over them.
must only panic explicitly

import ../brim { Card, Round, top_card }
import ../tally { coin }
import ./learning { Reach, rounder }
import ./lifts { Lift, low }
import ./vec { Vec, all }

// With a given tankard, the other ten cards fall in an order in which each beats all before it. So
// in ranks, every tankard's deals look the same, and different tankards can share a vector.
pub const rank_count = top_card - 1
pub type Rank = Int where 0 <= it < rank_count
pub type ByRank<T> = [T; rank_count]

pub fn card_of(rank: Rank, tankard: Card) -> Card {
  spilled = top_card - tankard
  if rank < spilled { top_card - rank } else { rank - spilled + 1 }
}

pub proof fn higher_ranks_win(a: Rank, b: Rank, tankard: Card) {
  claim card_of(a, tankard) != tankard
  claim (card_of(a, tankard) == card_of(b, tankard)) == (a == b)
  claim brim.beats(card_of(a, tankard), card_of(b, tankard), tankard) == (a > b)
}

// Counts the deals that come before this one, by the learner's rank and then the rival's.
pub spec fn deal_number(own: Int, rival: Int) -> Int {
  own * (rank_count - 1) + rival - Int(rival > own)
}

// What the learner expects to win, lifted `high`, by its own rank and then the rival's. The cells
// where those are the same are never used.
pub type Grid = ByRank<ByRank<Vec>>

// What each player has staked as the round begins, after a bet and after a raise.
pub data Stakes { start: Vec, bet: Vec, raise: Vec }

pub Stakes is vector

pub inline fn Stakes.of(start: Vec, round: Round) -> Stakes {
  bet = all(F64(brim.default_rules.bet(round)) * F64(coin))
  Stakes { start, bet: start + bet, raise: start + bet + bet }
}

// A sum over the rival's cards, of a gap between two values times the rival's reach, each rounded
// down. The gaps all have one lift, which every method is told.
pub type Sum { total: Vec }

pub inline fn Sum.new(lift: Lift) -> Sum {
  Sum { total: all(rounder - F64(rank_count - 1) * lift.excess) }
}

pub inline fn Sum.add(edit self, gap: Vec, nudged_reach: Vec) {
  @total = gap.mul_add(nudged_reach, @total)
}

// Returns the sum plus `rounder`. `reach` is the total of the reaches that were added.
pub inline fn Sum.gain(self, lift: Lift, reach: Vec) -> Vec {
  reach.mul_add(all(-lift.bias), @total)
}

// Returns the gain for a fold, from a sum of minus the turn's value, lifted `low`. A stake times a
// reach is a whole number, so the stake can be left out of the rounding.
pub inline fn Sum.gain_by_folding(self, stake: Vec, reach: Vec) -> Vec {
  reach.mul_add(all(-low.bias) - stake, @total)
}

pub inline fn nudged(reach: Reach) -> Reach { reach - same_reach(low.nudge) }

pub inline fn unnudged(reach: Reach) -> Reach { reach + same_reach(low.nudge) }

pub inline fn same_reach(chance: F64) -> Reach {
  Reach { unopposed: all(chance), facing_bet: all(chance), facing_raise: all(chance) }
}
