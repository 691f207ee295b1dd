// What a seat learns from an iteration, for eight spots at once. It gives exactly the whole numbers
// that src/training.stet does, but holds them in floats, which vectors multiply and divide faster.
//
// A float from 2^52 to 2^53 has no room for a fraction, so adding `rounder` to a number rounds it
// to the nearest whole one. To round it down or up instead, just under a half is first taken off or
// added. IEEE 754 fixes the result of each of these steps, so they're the same on every machine.
must only panic explicitly

import ../brim { Seat }
import ../chances { Chance, Weight, certain, max_weight }
import ../definition { Total }
import ../shares
import ../tally { Policy }
import ../training { Fade, slowest_fade }
import ../tree
import ./vec { Vec, all, width }

part proofs/learning

pub const rounder = F64(3 << 51)

// Here chances run from 0 to 1, in steps of this size.
pub const step = 1.0 / F64(certain)

// Every round of betting has the same shape, and gives each seat three turns: one with no bet to
// face, one that faces a bet and one that faces a raise. These are the seven moves at those turns.
pub const check = 0
pub const bet = 1
pub const fold = 2
pub const call = 3
pub const raise = 4
pub const last_fold = 5
pub const last_call = 6

pub const choice_count = 7
pub type Choice = Int where 0 <= it < choice_count
pub type ByChoice<T> = [T; choice_count]

// A seat's chances in one round. The other three follow from these.
pub data Odds { bet: Vec, fold: Vec, raise: Vec, last_call: Vec }

pub fn Odds.zero() -> Odds {
  Odds { bet: all(0.0), fold: all(0.0), raise: all(0.0), last_call: all(0.0) }
}

pub inline fn Odds.check(self) -> Vec { 1.0 - @bet }

pub inline fn Odds.call(self) -> Vec { 1.0 - @fold - @raise }

pub inline fn Odds.last_fold(self) -> Vec { 1.0 - @last_call }

// The floats are exact while a turn's regrets add up to no more than this. It's about three times
// what a training from scratch comes to.
pub const max_regret_sum = 7 << 30

// This stands for a regret of 0. It's too small to change any sum that has a real regret in it, and
// if there's none, it shares the chances evenly with no test.
const trace_regret = 1.0 / F64(1 << 50) / F64(1 << 50)

pub fn regret_as_float(regret: Int) -> F64 { max(F64(regret), trace_regret) }

pub fn regret_as_int(regret: F64) -> Weight {
  regret.to_int(0, max_weight) else panic("only regrets that are exact are stored")
}

pub spec fn are_positive(regrets: ByChoice<Vec>) -> Bool {
  every choice in 0..choice_count {
    every k in 0..width { regrets[choice].lanes[k] >= trace_regret }
  }
}

// Whether the regrets are all positive, and each turn's add up to no more than `peak`.
pub spec fn are_under(regrets: ByChoice<Vec>, peak: Vec) -> Bool {
  opaque

  are_positive(regrets) and every k in 0..width {
    regrets[check].lanes[k] + regrets[bet].lanes[k] <= peak.lanes[k]
      and regrets[fold].lanes[k] + regrets[call].lanes[k] + regrets[raise].lanes[k] <= peak.lanes[k]
      and regrets[last_fold].lanes[k] + regrets[last_call].lanes[k] <= peak.lanes[k]
  }
}

pub proof fn stay_under(regrets: ByChoice<Vec>, peak: Vec, higher: Vec) {
  require are_under(regrets, peak), peak.is_at_most(higher)

  about are_under(regrets, peak), are_under(regrets, higher)
  claim are_under(regrets, higher)
}

// Fades the regrets and adds the gains to them. Each gain has `rounder` added to it.
pub inline fn absorb(edit regrets: ByChoice<Vec>, gains: ByChoice<Vec>) {
  claim are_positive(regrets)

  lost = 1.0 / F64(1 << slowest_fade)
  for choice in 0..choice_count {
    faded = regrets[choice].mul_add(all(1.0 - lost), all(0.5 - lost / 2.0))
    regrets[choice] = (faded + gains[choice] - all(rounder)).at_least(all(trace_regret))
  }
}

// Returns chances in proportion to the regrets, and raises `peak` to each turn's sum of them.
pub inline fn match_regrets(regrets: ByChoice<Vec>, edit peak: Vec) -> Odds {
  proved require are_positive(regrets), all(0.0).is_at_most(peak)
  claim are_under(regrets, peak) and (old peak).is_at_most(peak)

  unopposed = regrets[check] + regrets[bet]
  unraised = regrets[fold] + regrets[call]
  facing_bet = unraised + regrets[raise]
  facing_raise = regrets[last_fold] + regrets[last_call]
  peak = peak.at_least(unopposed.at_least(facing_bet).at_least(facing_raise))

  // A division takes as long as 30 multiplications, so the three turns share one.
  pair = unopposed * facing_raise
  shared = all(F64(certain)) / (pair * facing_bet)
  per_regret = shared * pair
  per_pair = shared * facing_bet
  Odds {
    bet: chance_above(boundary(regrets[check], per_pair * facing_raise)),
    fold: chance_below(boundary(regrets[fold], per_regret)),
    raise: chance_above(boundary(unraised, per_regret)),
    last_call: chance_above(boundary(regrets[last_fold], per_pair * unopposed)),
  }
}

// Does that for each of several spots, and returns the largest sum of one turn's regrets.
pub simd fn match_all(regrets: [ByChoice<Vec>], edit odds: [Odds]) -> Vec {
  require odds.size == regrets.size
  proved require every i in 0..regrets.size { are_positive(regrets[i]) }
  claim all(0.0).is_at_most(result)
  claim every i in 0..regrets.size { are_under(regrets[i], result) }

  var peak = all(0.0)
  for i in 0..regrets.size { odds[i] = match_regrets(regrets[i], edit peak) }

  peak
}

const margin_bits = 34

// Returns `part * per_regret`, rounded down, plus `rounder`. After the six roundings on the way
// here, the product is off by less than 2^-34. An exact quotient that isn't whole is over 2^-33
// from being so, as its divisor is at most `max_regret_sum`. So a margin of 2^-34 tells the two
// apart.
inline fn boundary(part: Vec, per_regret: Vec) -> Vec {
  part.mul_add(per_regret, all(1.0 / F64(1 << margin_bits) - 0.5)) + all(rounder)
}

inline fn chance_below(boundary: Vec) -> Vec { boundary.mul_add(all(step), all(-rounder * step)) }

inline fn chance_above(boundary: Vec) -> Vec {
  boundary.mul_add(all(-step), all(1.0 + rounder * step))
}

// Just under half a step.
const round_up = (step - step * step) / 2.0

// Returns the chance that two things both happen, rounded up.
pub inline fn both(a: Vec, b: Vec) -> Vec {
  a.mul_add(b, all(round_up)) + all(rounder * step) - all(rounder * step)
}

// The chance that the rival plays to each of the learner's three turns in a round.
pub data Reach { unopposed: Vec, facing_bet: Vec, facing_raise: Vec }

pub Reach is vector

// `start` is the chance that the rival plays to the start of the round, and `odds` are the rival's.
pub inline fn Reach.of(start: Vec, odds: Odds, learner: Seat) -> Reach {
  unopposed = if learner is :first { start } else { both(start, odds.check()) }
  Reach { unopposed, facing_bet: both(start, odds.bet), facing_raise: both(unopposed, odds.raise) }
}

// Calls `visit` with each of the rival's moves, the chance that it gets to that move's turn, and
// the chance that it makes the move there.
pub inline fn each_choice(start: Vec, reach: Reach, odds: Odds, visit: fn(Choice, Vec, Vec)) {
  visit(check, start, odds.check())
  visit(bet, start, odds.bet)
  visit(fold, reach.unopposed, odds.fold)
  visit(call, reach.unopposed, odds.call())
  visit(raise, reach.unopposed, odds.raise)
  visit(last_fold, reach.facing_bet, odds.last_fold())
  visit(last_call, reach.facing_bet, odds.last_call)
}

// The floats are exact for plays up to this, which a training from scratch never gets near.
pub const max_plays = 1 << 51

// Plays are counted in steps, and kept with 2^52 and `headroom` added, so that every sum is
// rounded. Fading takes the headroom away, and so frees the bit that its own rounding needs.
const headroom = 4
const no_plays = (1 << 52) + headroom

pub fn plays_as_float(plays: Int) -> F64 {
  require 0 <= plays <= max_plays

  F64(no_plays + plays) * step
}

pub fn plays_as_int(plays: F64) -> Weight {
  (plays / step - F64(no_plays)).to_int(0, max_plays) else panic("fading limits the plays")
}

// How plays fade in one iteration.
pub type Fading { kept: F64, offset: F64 }

pub fn Fading.new(fade: Fade) -> Fading {
  lost = 1.0 / F64(1 << fade)
  offset = F64(no_plays) * lost - F64(headroom) + (0.5 - lost / 2.0)
  Fading { kept: 1.0 - lost, offset: offset * step }
}

// Fades the plays, and adds the chance of making a move at a turn that has this `reach`.
pub inline fn Fading.add_play(self, plays: Vec, reach: Vec, chance: Vec) -> Vec {
  @apply(plays) + reach.mul_add(chance, all(F64(headroom) * step + round_up))
}

// Does the same for a spot that has several tankards, each of which adds that chance.
pub inline fn Fading.add_plays(self, plays: Vec, reach: Vec, chance: Vec, tankards: Vec) -> Vec {
  @apply(plays) + both(reach, chance).mul_add(tankards, all(F64(headroom) * step))
}

inline fn Fading.apply(self, plays: Vec) -> Vec { plays.mul_add(all(@kept), all(@offset)) }
