// Why a tally has just what src/definition.stet says, although the walk skips turns and rows.
part of tally

spec fn Walk.deals(self) -> Deals {
  Deals { rules: @rules, policy: @policy, learner: @learner, tankard: @run.tankard }
}

spec fn is_blank(entries: ByMove<ByCard<Entry>>) -> Bool {
  every m in 0..3 {
    every card in 0..lanes { entries[m][card] == 0 }
  }
}

spec fn is_zero(values: Grid) -> Bool {
  every rival in 0..lanes {
    every own in 0..lanes { values[rival][own] == 0 }
  }
}

// These three are about the turns in `start..end`.
spec fn are_blank(tally: Tally, start: Int, end: Int) -> Bool {
  every id in 0..turn_count {
    if start <= id < end { is_blank(tally.entries[id]) }
  }
}

spec fn are_tallied(tally: Tally, deals: Deals, run: Run, start: Int, end: Int) -> Bool {
  every id in 0..turn_count {
    if start <= id < end { is_tallied(tally.entries[id], deals, run, id) }
  }
}

spec fn only_differ_in(a: Tally, b: Tally, start: Int, end: Int) -> Bool {
  a.tankard == b.tankard
    and every id in 0..turn_count { start <= id < end or a.entries[id] == b.entries[id] }
}

spec fn is_reach(reach: ByCard<Chance>, deals: Deals, run: Run, id: TurnId) -> Bool {
  every rival in 0..lanes {
    reach[rival] == if run.low <= rival <= run.high { deals.reach(id, rival) } else { 0 }
  }
}

spec fn is_reach_after(
  reach: ByCard<Chance>,
  deals: Deals,
  run: Run,
  id: TurnId,
  m: MoveNumber,
) -> Bool {
  every rival in 0..lanes {
    reach[rival] == if run.low <= rival <= run.high { deals.reach_after(id, m, rival) } else { 0 }
  }
}

spec fn is_unreached(deals: Deals, run: Run, id: TurnId) -> Bool {
  every rival in run.low..=run.high { deals.reach(id, rival) == 0 }
}

// A grid's rows only matter where the rival can get to.
spec fn are_values(values: Grid, deals: Deals, run: Run, id: TurnId) -> Bool {
  every rival in run.low..=run.high {
    deals.reach(id, rival) == 0 or is_row(values[rival], deals, id, rival)
  }
}

spec fn is_row(row: ByCard<Value>, deals: Deals, id: TurnId, rival: Card) -> Bool {
  every own in 0..lanes { row[own] == deals.value(id, own, rival) }
}

spec fn are_payoffs(row: ByCard<Value>, deals: Deals, ending: Ending, rival: Card) -> Bool {
  every own in 0..lanes { row[own] == deals.payoff(ending, own, rival) }
}

spec fn are_values_after(values: Grid, deals: Deals, run: Run, id: TurnId, m: MoveNumber) -> Bool {
  every rival in run.low..=run.high {
    deals.reach_after(id, m, rival) == 0
      or every own in 0..lanes { values[rival][own] == deals.value_after(id, m, own, rival) }
  }
}

proof fn stays_unreached(deals: Deals, id: TurnId, inner: TurnId, rival: Card) {
  require id <= inner < branches[id].end, deals.reach(id, rival) == 0
  decreases inner
  claim deals.reach(inner, rival) == 0

  tree.is_in_order(id)
  tree.is_in_order(inner)
  if inner > id { stays_unreached(deals, id, branches[inner].parent, rival) }
}

// A branch that the rival never plays to can be left blank.
proof fn can_skip(
  entries: ByMove<ByCard<Entry>>,
  deals: Deals,
  run: Run,
  id: TurnId,
  inner: TurnId,
) {
  require id <= inner < branches[id].end, is_unreached(deals, run, id), is_blank(entries)
  claim is_tallied(entries, deals, run, inner)

  prove every rival in run.low..=run.high { deals.reach(inner, rival) == 0 } by {
    stays_unreached(deals, id, inner, rival)
  }

  prove every m in 0..3 { are_gains(entries[m], deals, run, inner, m) }
}

// At the rival's turn, only the row for a card adds to that card's plays.
proof fn plays_have_one_row(
  deals: Deals,
  id: TurnId,
  m: MoveNumber,
  card: Lane,
  low: Card,
  end: Int,
) {
  require end <= lanes, turns[id].betting.seat != deals.learner
  decreases max(end, 0)
  claim deals.gains(id, m, card, low, end)
    == if low <= card < end { deals.reach_after(id, m, card) } else { 0 }

  if end > low { plays_have_one_row(deals, id, m, card, low, end - 1) }
}

// A value after a move was only skipped if that move's chance is 0, so it can't show in the blend.
proof fn blends_to_value(
  chances: Chances,
  after: ByMove<Grid>,
  deals: Deals,
  run: Run,
  id: TurnId,
  own: Lane,
  rival: Card,
) {
  spec card = if turns[id].betting.seat == deals.learner { own } else { rival }

  require chances
    == deals.policy[id][spots.slot_of(deals.rules, turns[id].betting.round, deals.tankard)][card]
  require run.low <= rival <= run.high, deals.reach(id, rival) > 0
  require every m in 0..3 { are_values_after(after[m], deals, run, id, m) }

  claim blend(chances, after, rival, own) == deals.value(id, own, rival)

  prove every m in 0..3 {
    deals.chance(id, m, card) == 0 or after[m][rival][own] == deals.value_after(id, m, own, rival)
  }

  prove chances.fold * after[0][rival][own]
    == deals.chance(id, 0, card) * deals.value_after(id, 0, own, rival)
  prove chances.call * after[1][rival][own]
    == deals.chance(id, 1, card) * deals.value_after(id, 1, own, rival)
  prove chances.raise * after[2][rival][own]
    == deals.chance(id, 2, card) * deals.value_after(id, 2, own, rival)
}

fn has_right_sign(tankard: Card, rival: Card, own: Lane) -> Bool {
  sign = signs[tankard][rival][own]
  if own == 0 or own == rival or own == tankard or rival == tankard { return sign == 0 }
  sign == if brim.beats(own, rival, tankard) { 1 } else { -1 }
}

fn has_right_signs() -> Bool {
  every tankard in 1..=top_card {
    every rival in 1..=top_card {
      every own in 0..lanes { has_right_sign(tankard, rival, own) }
    }
  }
}

const are_signs_checked: Bool = has_right_signs()

proof fn sign_is_right(tankard: Card, rival: Card, own: Lane) {
  claim has_right_sign(tankard, rival, own)

  prove are_signs_checked
  prove has_right_signs()
}
