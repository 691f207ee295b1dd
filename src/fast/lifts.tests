import ../chances { Chance, certain }
import ./learning { step }

type Gap = Int where -max_gap <= it <= max_gap

fn expect_rounded_down(number: Gap, steps: Int) {
  chance = all(F64(steps) * step)
  for lift in [low, double, triple, high] {
    if steps < 0 and lift == high { continue }
    lifted = all(F64(number) + lift.bias)
    product = lifted.mul_add(lift.nudged(chance), lift.addend(chance, all(high.bias)))
    expect product - all(high.bias) == all(F64((number * steps).floor_div(certain)))
  }
}

test "a lifted product is rounded down" (number: Gap, chance: Chance) {
  expect_rounded_down(number, chance)
  expect_rounded_down(number, -chance)
}

test "a lifted product is rounded down at the limits, and on or just beside a whole number" {
  for number in [0, 1, certain / 2, certain, max_gap - 1, max_gap] {
    for steps in [0, 1, 2, certain / 2, certain - 1, certain] {
      for sign in [1, -1] {
        expect_rounded_down(sign * number, steps)
        expect_rounded_down(sign * number, -steps)
      }
    }
  }
}
