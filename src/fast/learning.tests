import random { Rng }
import ../chances { Chances, Weight }
import ../tree { turns }

// Numbers of every size up to `limit`, and mostly on or beside a round one, where rounding slips.
fn awkward(edit rng: Rng, limit: Int) -> Int {
  if rng.below(8) == 0 { return limit - rng.below(2) }
  size = 1 << rng.below(u64(limit).bit_width())
  number = match rng.below(3) {
    0 => rng.below(size)
    1 => rng.below(4) * size
    else => rng.below(4) * size + rng.below(3) - 1
  }

  number.clamp(0, limit)
}

fn in_steps(chance: Vec) -> F64 { chance.lanes[0] / step }

fn as_chance(steps: Int) -> Vec { all(F64(steps) * step) }

fn expect_exact_odds(weights: ByChoice<Weight>) {
  var regrets = [all(0.0); choice_count], peak = all(0.0)
  for choice, weight in weights { regrets[choice] = all(regret_as_float(weight)) }
  odds = match_regrets(regrets, edit peak)

  // The first four turns are a check, a bet and a raise, and the answer to it.
  unopposed = chances.in_proportion([0, weights[check], weights[bet]], turns[0].betting)
  :turn(after_bet) = turns[0].next[2] else panic("a bet can be answered")
  :turn(after_raise) = turns[after_bet].next[2] else panic("and so can a raise")
  facing_bet =
    chances.in_proportion([weights[fold], weights[call], weights[raise]], turns[after_bet].betting)
  facing_raise =
    chances.in_proportion([weights[last_fold], weights[last_call], 0], turns[after_raise].betting)

  expect in_steps(odds.check()) == F64(unopposed.call)
  expect in_steps(odds.fold) == F64(facing_bet.fold)
  expect in_steps(odds.call()) == F64(facing_bet.call)
  expect in_steps(odds.last_fold()) == F64(facing_raise.fold)
  sums = [weights[..fold].sum(), weights[fold..last_fold].sum(), weights[last_fold..].sum()]
  expect regret_as_int(peak.lanes[0]) == sums.max()
}

test "no regrets at all share the chances evenly" { expect_exact_odds([0; choice_count]) }

test "chances are those of whole-number division" (seed: u32) {
  var rng = random.new(seed)
  for _ in 0..50 {
    var weights: ByChoice<Weight> = [0; choice_count]
    for edit weight in weights { weight = awkward(edit rng, max_regret_sum / 3) }
    expect_exact_odds(weights)
  }
}

test "chances are exact even where a quotient is whole, or as near to it as can be" (seed: u32) {
  var rng = random.new(seed)
  for _ in 0..50 {
    // `part * certain` is `miss` away from a multiple of `whole`.
    steps = 2 * rng.below(certain / 2) + 1
    miss = rng.below(3) - 1
    var whole = max_regret_sum - certain - awkward(edit rng, 1 << 16) * certain
    for bit in 0..16 {
      if ((steps * whole + miss) >> bit) % 2 == 1 { whole += 1 << bit }
    }

    part = (steps * whole + miss) / certain
    expect part * certain == steps * whole + miss
    expect_exact_odds([part, whole - part, part / 2, part - part / 2, whole - part, part, 0])
  }
}

test "regrets fade and gain as whole numbers do" (seed: u32) {
  var rng = random.new(seed)
  for _ in 0..200 {
    total = awkward(edit rng, max_regret_sum)
    gain = awkward(edit rng, 1 << 34) * (rng.below(3) - 1)
    var regrets = [all(regret_as_float(total)); choice_count]
    absorb(edit regrets, [all(F64(gain) + rounder); choice_count])
    expected = max(total - (total >> slowest_fade) + gain, 0)
    expect regrets[0] == all(regret_as_float(expected))
    expect regret_as_int(regrets[0].lanes[0]) == expected
  }
}

test "plays fade and gain as whole numbers do, at every rate of fading" (seed: u32) {
  var rng = random.new(seed)
  for fade in 0..=slowest_fade {
    for _ in 0..20 {
      total = awkward(edit rng, max_plays)
      (reach, chance) = (awkward(edit rng, certain), awkward(edit rng, certain))
      (faded, gain) = (total - (total >> fade), (reach * chance).ceil_div(certain))
      expect in_steps(both(as_chance(reach), as_chance(chance))) == F64(gain)

      plays = all(plays_as_float(total))
      once = Fading(fade).add_play(plays, as_chance(reach), as_chance(chance))
      expect plays_as_int(once.lanes[0]) == faded + gain
      often = Fading(fade).add_plays(plays, as_chance(reach), as_chance(chance), all(10.0))
      expect plays_as_int(often.lanes[0]) == faded + 10 * gain
    }
  }
}
