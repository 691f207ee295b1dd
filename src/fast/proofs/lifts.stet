// The lifts, worked in exact fractions with the real constants. That the floats follow this formula
// is only tested.
part of lifts

// A lift in whole numbers. Its nudge is `1 / per_nudge`.
data WholeLift { bias: Int, per_nudge: Int, excess: Int }

fn Lift.whole(self) -> WholeLift {
  WholeLift { bias: as_whole(@bias), per_nudge: as_whole(1.0 / @nudge), excess: as_whole(@excess) }
}

fn as_whole(number: F64) -> Int {
  if number.to_int() is some(whole) and F64(whole) == number { return whole }
  panic("a lift is made of whole numbers")
}

const whole_low = low.whole()
const whole_triple = triple.whole()
const whole_high = high.whole()
const whole_lifts = [whole_low, double.whole(), whole_triple, whole_high]

// A lifted number times a nudged chance is their product, rounded down, and a whole number that
// doesn't depend on `number`.
pub proof fn lifted_products_round_down(which: Int, number: Int, steps: Int) {
  require 0 <= which < whole_lifts.size
  require -max_gap <= number <= max_gap, -certain <= steps <= certain

  spec lift = whole_lifts[which]
  claim lift.bias % certain == 0
  claim learning.rounds_to(
    (number + lift.bias) * (steps * lift.per_nudge - certain),
    certain * lift.per_nudge,
    (number * steps).floor_div(certain) + lift.bias / certain * steps + lift.excess,
  )
}

const whole_rounder = as_whole(learning.rounder)

// The largest and smallest biases that the rounds give a value leave it where floats round to whole
// numbers, and so does a sum of lifted gaps over all of the rival's cards.
pub proof fn biases_leave_room(number: Int) {
  require -max_gap <= number <= max_gap
  claim is_rounded(number + whole_high.bias + whole_triple.bias)
  claim is_rounded(number + whole_high.bias - whole_low.bias)
  claim is_rounded(
    whole_rounder + (rank_count - 1) * (number + whole_triple.bias - whole_triple.excess)
  )
}

spec fn is_rounded(number: Int) -> Bool { exact_limit / 2 < number.abs() < exact_limit }
