// Compares the fast version's rounding with whole-number arithmetic. A script isn't optimized, so
// as one it takes about one case in 60. slow/rounding.sh runs them all.
import error
import parallel
import /src/chances { certain, chance_bits }
import /src/fast/learning { choice_count, max_regret_sum, rounder, step }
import /src/fast/lifts { Lift, double, high, low, max_gap, triple }
import /src/fast/vec { Vec, all, by_lane, width }
import /src/training { slowest_fade }

fn main() {
  try_each("both", certain + 1, steps => both_is_exact(steps))
  try_each("absorb", (max_regret_sum >> slowest_fade) + 1, loss => fading_is_exact(loss))
  try_each("match_regrets", certain + 1, steps => boundary_is_exact(steps))
  for lift in [low, double, triple, high] {
    try_each("a lift", certain + 1, steps => {
      lift_is_exact(lift, steps) and (lift == high or lift_is_exact(lift, -steps))
    })
  }
}

fn try_each(name: Str, count: Size, is_exact: pure fn(Int) -> Bool) {
  is_sample = Env.args().is_empty()
  passed = parallel.filled_by(count, i => (is_sample and not is_sampled(i)) or is_exact(i))
  if passed.find(false) is some(wrong) { fail error.other("{name} rounds wrongly in case {wrong}") }
}

// Round numbers make ties, and a prime stride finds the others.
fn is_sampled(case: Int) -> Bool { case % 256 <= 1 or case % 127 == 0 }

// This stays at 0 only while every answer is the expected one.
inline fn add_error(edit errors: Vec, answer: Vec, expected: Vec) {
  errors = (answer - expected).mul_add(answer - expected, errors)
}

// Tries one chance with every other.
simd fn both_is_exact(steps: Int) -> Bool {
  var errors = all(0.0)
  for first in 0..=certain by width {
    others = by_lane(k => F64(min(first + k, certain)) * step)
    expected =
      by_lane(k => F64((steps * min(first + k, certain) + certain - 1) >> chance_bits) * step)
    add_error(edit errors, learning.both(all(F64(steps) * step), others), expected)
  }

  errors == all(0.0)
}

// Tries every regret that should lose this much by fading.
simd fn fading_is_exact(loss: Int) -> Bool {
  // A tie would round one way with an odd gain, and the other with an even.
  gain = F64(loss % 2 + 1)
  var errors = all(0.0), totals = by_lane(k => F64((loss << slowest_fade) + k))
  for _ in 0..(1 << slowest_fade) / width {
    var regrets = [totals; choice_count]
    learning.absorb(edit regrets, [all(gain + rounder); choice_count])
    add_error(edit errors, regrets[0], totals + all(gain - F64(loss)))
    totals += all(F64(width))
  }

  errors == all(0.0)
}

// Tries the regrets whose share is nearest to this chance from each side, in the largest sums and
// in the smallest.
simd fn boundary_is_exact(steps: Int) -> Bool {
  var errors = all(0.0), peak = all(0.0)
  for whole in hardest_sums(steps) {
    nearest = steps * whole / certain
    part = by_lane(k => F64((nearest + k - 3).clamp(0, whole)))
    expected = by_lane(k => F64((nearest + k - 3).clamp(0, whole) * certain / whole) * step)
    nothing = all(learning.regret_as_float(0))
    (own, rest) = (part.at_least(nothing), (all(F64(whole)) - part).at_least(nothing))
    odds = learning.match_regrets([own, rest, own, nothing, rest, own, rest], edit peak)
    for chance in [odds.check(), odds.fold, 1.0 - odds.raise, odds.last_fold()] {
      add_error(edit errors, chance, expected)
    }
  }

  errors == all(0.0)
}

// The large ones are those of which some part is as near to this chance as can be, or exactly on
// it.
fn hardest_sums(steps: Int) -> List<Int> {
  var sums = List.filled_by(100, i => i + 1)
  nearest_miss = steps.gcd(certain)
  for whole in max_regret_sum - certain..=max_regret_sum {
    miss = steps * whole % certain
    if min(miss, certain - miss) <= 8 * nearest_miss { sums.push(whole) }
  }

  sums
}

// Tries the largest and smallest numbers whose product with this chance is whole, or nearly so.
simd fn lift_is_exact(lift: Lift, steps: Int) -> Bool {
  chance = all(F64(steps) * step)
  (factor, addend) = (lift.nudged(chance), lift.addend(chance, all(high.bias)))
  var errors = all(0.0)
  for middle in [certain - max_gap, -certain, certain, max_gap - certain] {
    for offset in [0, nearest_to_whole(steps.abs()), certain] {
      numbers = [middle - offset, middle + offset]
      lifted = by_lane(k => F64(numbers[k % 2]) + lift.bias)
      expected = by_lane(k => F64((numbers[k % 2] * steps).floor_div(certain)))
      add_error(edit errors, lifted.mul_add(factor, addend) - all(high.bias), expected)
    }
  }

  errors == all(0.0)
}

// Returns the number whose product with this chance is least above a whole number.
fn nearest_to_whole(steps: Int) -> Int {
  odd = steps / steps.gcd(certain)
  var inverse = 1
  for bit in 1..chance_bits {
    if ((odd * inverse) >> bit) % 2 == 1 { inverse += 1 << bit }
  }

  inverse
}
