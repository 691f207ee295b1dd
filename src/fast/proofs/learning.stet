// The rounding tricks, worked in exact fractions with the real constants, so that a change of limit
// or of scale that would break one is refused. The prover doesn't know that a float rounds to the
// nearest, so that the code follows these formulas is only tested.
part of learning

// Whether `top / bottom` is nearer to `whole` than to any other whole number.
pub spec fn rounds_to(top: Int, bottom: Int, whole: Int) -> Bool {
  -bottom < 2 * (top - whole * bottom) < bottom
}

// A float holds every whole number up to this size.
pub const exact_limit = 1 << 53

// As in `both`, counted in steps.
pub proof fn both_rounds_up(a: Chance, b: Chance) {
  claim rounds_to(2 * a * b + certain - 1, 2 * certain, (Int(a) * b).ceil_div(certain))
}

// As in `absorb` and `Fading.apply`, which add just under a half to what's kept.
pub proof fn fading_rounds_the_loss_down(total: Weight, fade: Fade) {
  spec parts = 1 << fade
  spec top = 2 * total * (parts - 1) + parts - 1
  claim rounds_to(top, 2 * parts, total - (total >> fade))

  // A faded regret is held whole, fraction and all, until its gain is added.
  claim total > max_regret_sum or top < exact_limit
}

// As in `boundary`. `estimate` is the quotient in units of the most that one rounding can move it,
// and it has been through seven.
pub proof fn boundary_rounds_down(part: Int, whole: Int, estimate: Int) {
  spec units = exact_limit / certain

  require 0 <= part <= whole <= max_regret_sum, whole > 0
  require -7 * whole <= estimate * whole - part * certain * units <= 7 * whole

  claim rounds_to(estimate + (units >> margin_bits) - units / 2, units, part * certain / whole)
}

// Nothing has to watch the plays, since those that start within their limit stay within it.
pub proof fn plays_stay_small(
  policy: Policy,
  learner: Seat,
  total: Total,
  plays: Weight,
  fade: Fade,
) {
  require plays <= max_plays, tree.turns[total.id].betting.seat != learner

  spec gain = definition.gain_of_rows(brim.default_rules, policy, learner, total, shares.max_rows)
  claim definition.grown_total(plays, fade, gain) <= max_plays

  rows_add_a_chance(policy, learner, total, shares.max_rows)
}

proof fn rows_add_a_chance(policy: Policy, learner: Seat, total: Total, count: Int) {
  require 0 <= count <= shares.max_rows, tree.turns[total.id].betting.seat != learner
  decreases count
  claim definition.gain_of_rows(brim.default_rules, policy, learner, total, count)
    <= count * certain

  if count > 0 { rows_add_a_chance(policy, learner, total, count - 1) }
}
