// Why the threads' tallies add up to the same, however the deals are divided.
part of training

spec fn entry_for(rules: Rules, one: Tally, total: Total) -> Int {
  is_for_spot = spots.slot_of(rules, turns[total.id].betting.round, one.tankard) == total.slot
  if is_for_spot { one.entries[total.id][total.m][total.card] } else { 0 }
}

spec fn sum_for(rules: Rules, tallies: [Tally], total: Total) -> Int {
  tallies.sum(one => entry_for(rules, one, total))
}

// Whether these tallies add up to just what the rows in `start..end` give.
spec fn add_up_to_rows(
  tallies: [Tally],
  rules: Rules,
  policy: Policy,
  learner: Seat,
  start: Int,
  end: Int,
) -> Bool {
  0 <= start <= end <= row_count(rules.cards) and every total: Total {
    sum_for(rules, tallies, total)
      == gain_of_rows(rules, policy, learner, total, end)
        - gain_of_rows(rules, policy, learner, total, start)
  }
}

// The number of the row that has this tankard and this card for the rival.
spec fn row_of(rules: Rules, tankard: Int, rival: Int) -> Int {
  (tankard - 1) * rules.cards + rival - 1
}

proof fn run_is_rows(deals: Deals, total: Total, low: Card, end: Int) {
  require low <= end <= deals.rules.cards + 1, deals.tankard <= deals.rules.cards
  decreases end

  spec before = gain_of_rows(
    deals.rules,
    deals.policy,
    deals.learner,
    total,
    row_of(deals.rules, deals.tankard, low),
  )
  spec is_for_spot =
    spots.slot_of(deals.rules, turns[total.id].betting.round, deals.tankard) == total.slot
  claim gain_of_rows(
    deals.rules,
    deals.policy,
    deals.learner,
    total,
    row_of(deals.rules, deals.tankard, end),
  ) == before + (if is_for_spot { deals.gains(total.id, total.m, total.card, low, end) } else { 0 })

  if end > low { run_is_rows(deals, total, low, end - 1) }
}

proof fn tally_is_rows(one: Tally, rules: Rules, policy: Policy, learner: Seat, run: Run) {
  spec deals = Deals { rules, policy, learner, tankard: run.tankard }

  require run.low <= run.high <= rules.cards, run.tankard <= rules.cards, one.tankard == run.tankard
  require every id in 0..turn_count { tally.is_tallied(one.entries[id], deals, run, id) }

  claim add_up_to_rows(
    [one],
    rules,
    policy,
    learner,
    row_of(rules, run.tankard, run.low),
    row_of(rules, run.tankard, run.high + 1),
  )

  prove every total: Total {
    entry_for(rules, one, total)
      == gain_of_rows(rules, policy, learner, total, row_of(rules, run.tankard, run.high + 1))
        - gain_of_rows(rules, policy, learner, total, row_of(rules, run.tankard, run.low))
  } by {
    run_is_rows(deals, total, run.low, run.high + 1)
  }
}
