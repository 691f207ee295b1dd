// Multiplies a whole number by a chance, rounds the product down and adds it to another number, all
// in one instruction. Most of training is that one step.
//
// `mul_add` rounds to the nearest whole number if its result is from 2^52 to 2^53 in size, and to
// round down instead, the product needs just over a half added to it. That half comes for free if
// the number is *lifted*, by a huge bias, and the chance is *nudged* down a little:
//
//     (number - 2^46 - margin) * (chance - 2^-47)
//       = number * chance + 1/2 + (margin - number) * 2^-47 - (2^46 + margin) * chance
//
// The third term is above 0 and below one step of a chance, so it only breaks ties. The last is a
// whole number that doesn't depend on `number`, so it's taken off outside the hot loop.
must only panic explicitly

import ../brim
import ../chances { certain }
import ../tally { coin }
import ./grid { rank_count }
import ./learning { exact_limit }
import ./vec { Vec, all }

part proofs/lifts

// A lifted number has `bias` added to it, and is multiplied by a chance less `nudge`. The rounded
// product is then `bias * chance + excess` too large.
pub data Lift { bias: F64, nudge: F64, excess: F64 }

const unit = F64(1 << 46)

// The largest gap between two values. The fast version only plays for the default stakes.
pub const max_gap = 2 * brim.max_default_stake * coin

// This is more than any value, or any gap between two.
const margin = F64(1 << 28)

pub const low = Lift { bias: -unit - margin, nudge: 0.5 / unit, excess: 1.0 }

// Any odd number of units takes the same nudge. This many are enough to round.
pub const high = Lift { bias: -97.0 * unit - margin, nudge: low.nudge, excess: 49.0 }

// A `double` number plus a `low` one is a `triple` one, which takes the same nudge as `low`.
pub const double = Lift { bias: -2.0 * unit - margin, nudge: low.nudge / 2.0, excess: 1.0 }
pub const triple = Lift { bias: double.bias + low.bias, nudge: low.nudge, excess: 2.0 }

pub inline fn Lift.nudged(self, chance: Vec) -> Vec { chance - all(@nudge) }

// `lifted.mul_add(nudged(chance), addend(chance, rest))` is `rest` plus the product, rounded down.
// `rest` has to be a whole number with a bias that's large enough to round. A negative
// chance negates the product, but not with `high`, as the addend would then be too large to be
// exact.
pub inline fn Lift.addend(self, chance: Vec, rest: Vec) -> Vec {
  chance.mul_add(all(-@bias), rest - all(@excess))
}

// Turns a `high` number into its negative, lifted `low`.
pub inline fn negate_to_low(number: Vec) -> Vec { all(high.bias + low.bias) - number }
