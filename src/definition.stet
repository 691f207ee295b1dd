// What training should give, one deal at a time. It has no threads and skips nothing. Only proofs
// use it.
import ./brim { Card, Deal, Ending, Move, Rules, Seat, top_card }
import ./chances { Chances, Weight, certain, max_weight }
import ./shares { row_count }
import ./spots { ByCard, ByClue, Lane, MoveNumber, Slot, lanes, max_slots }
import ./tally { Policy, coin }
import ./training { AllLessons, Count, Fade, Lessons, Player, slowest_fade }
import ./tree { TurnId, turn_count, turns }

// The player once it has had `target` iterations in all.
pub spec fn trained(player: Player, target: Count) -> Player {
  decreases target
  claim result.iterations == max(target, player.iterations) and result.rules == player.rules

  if target <= player.iterations { return player }
  lessons = iterated(player.rules, trained(player, target - 1).lessons, target - 1)
  Player { ..player, iterations: target, lessons }
}

// Stopping on the way changes nothing.
pub proof fn can_resume(player: Player, stop: Count, target: Count) {
  require stop <= target
  decreases target
  claim trained(trained(player, stop), target) == trained(player, target)

  if target > stop { can_resume(player, stop, target - 1) }
}

// One more iteration, for a player that has had `done`.
pub spec fn iterated(rules: Rules, lessons: AllLessons, done: Count) -> AllLessons {
  opaque

  require done < Int.max_value()
  claim every id in 0..turn_count {
    result[id] == Iteration.of(rules, lessons, done).turn_after(lessons[id], id)
  }

  range_list(0, turn_count)
    .map(id => Iteration.of(rules, lessons, done).turn_after(lessons[id], id))
}

pub spec fn policy_of(lessons: AllLessons) -> Policy {
  opaque

  claim every id in 0..turn_count { result[id] == turn_policy(lessons[id], id) }

  range_list(0, turn_count).map(id => turn_policy(lessons[id], id))
}

pub spec fn turn_policy(lessons: ByClue<Lessons>, id: TurnId) -> ByClue<ByCard<Chances>> {
  by_clue(slot => spot_policy(lessons[slot], id, slot))
}

// Each move is played in proportion to its regret. Where nobody can be, it just calls.
pub spec fn spot_policy(spot: Lessons, id: TurnId, slot: Slot) -> ByCard<Chances> {
  if is_spot(id, slot) { matched(spot.regrets, id) } else { [tally.only_call; lanes] }
}

pub spec fn matched(regrets: ByCard<[Weight; 3]>, id: TurnId) -> ByCard<Chances> {
  by_card(card => {
    if card == 0 {
      tally.only_call
    } else {
      chances.in_proportion(regrets[card], turns[id].betting)
    }
  })
}

pub spec fn is_spot(id: TurnId, slot: Slot) -> Bool {
  slot < spots.slot_count(turns[id].betting.round)
}

// `policy` is frozen for the whole iteration, and `fade` is how fast the plays fade.
pub spec data Iteration { rules: Rules, policy: Policy, learner: Seat, fade: Fade }

pub spec fn Iteration.of(rules: Rules, lessons: AllLessons, done: Count) -> Iteration {
  require done < Int.max_value()

  Iteration {
    rules,
    policy: policy_of(lessons),
    learner: training.learner_in(done),
    fade: training.play_fade(done + 1),
  }
}

pub spec fn Iteration.turn_after(self, lessons: ByClue<Lessons>, id: TurnId) -> ByClue<Lessons> {
  by_clue(slot => @spot_after(lessons[slot], id, slot))
}

// The learner's regrets grow, and so do the rival's plays.
pub spec fn Iteration.spot_after(self, spot: Lessons, id: TurnId, slot: Slot) -> Lessons {
  if not is_spot(id, slot) { return spot }
  if turns[id].betting.seat == @learner {
    Lessons { ..spot, regrets: @grown(spot.regrets, id, slot, slowest_fade) }
  } else {
    Lessons { ..spot, plays: @grown(spot.plays, id, slot, @fade) }
  }
}

pub spec fn Iteration.grown(
  self,
  totals: ByCard<[Weight; 3]>,
  id: TurnId,
  slot: Slot,
  fade: Fade,
) -> ByCard<[Weight; 3]> {
  by_card(card => by_move(m => {
    grown_total(totals[card][m], fade, @gain(Total { id, slot, m, card }))
  }))
}

// What all of the house's deals add to a total.
pub spec fn Iteration.gain(self, total: Total) -> Int {
  gain_of_rows(@rules, @policy, @learner, total, row_count(@rules.cards))
}

// The upper limit only makes this a Weight. The code has none, and is proved to give the same.
pub spec fn grown_total(total: Weight, fade: Fade, gain: Int) -> Weight {
  min(max(total - (total >> fade) + gain, 0), max_weight)
}

// Names one of a player's regrets or plays.
pub data Total { id: TurnId, slot: Slot, m: MoveNumber, card: Lane }

// What the first `count` rows of deals add to a total. Rows go by tankard and then the rival's
// card.
pub spec fn gain_of_rows(
  rules: Rules,
  policy: Policy,
  learner: Seat,
  total: Total,
  count: Int,
) -> Int {
  require 0 <= count <= row_count(rules.cards)
  decreases count

  if count == 0 { return 0 }
  (tankard, rival) = ((count - 1) / rules.cards + 1, (count - 1) % rules.cards + 1)
  before = gain_of_rows(rules, policy, learner, total, count - 1)
  if spots.slot_of(rules, turns[total.id].betting.round, tankard) != total.slot { return before }
  before + Deals { rules, policy, learner, tankard }.gain(total.id, total.m, total.card, rival)
}

// The deals that have one tankard, in one iteration.
pub spec data Deals { rules: Rules, policy: Policy, learner: Seat, tankard: Card }

// The chance that whoever is to move makes this move with this card.
pub spec fn Deals.chance(self, id: TurnId, m: MoveNumber, card: Lane) -> Int {
  claim 0 <= result <= certain

  @policy[id][spots.slot_of(@rules, turns[id].betting.round, @tankard)][card].of(Move.all[m])
}

// What the learner wins in fixed point, or 0 if there's no such deal.
pub spec fn Deals.payoff(self, ending: Ending, own: Lane, rival: Card) -> Int {
  if own == 0 or own > @rules.cards { return 0 }
  if own == rival or own == @tankard or rival == @tankard { return 0 }
  (first, second) = if @learner is :first { (own, rival) } else { (rival, own) }
  ending.winnings(@rules, Deal { first, second, tankard: @tankard }, @learner) * coin
}

// What the learner expects to win from this turn on, rounded down.
pub spec fn Deals.value(self, id: TurnId, own: Lane, rival: Card) -> Int {
  decreases (turn_count - id, 1)

  card = if turns[id].betting.seat == @learner { own } else { rival }
  sum = @chance(id, 0, card) * @value_after(id, 0, own, rival)
    + @chance(id, 1, card) * @value_after(id, 1, own, rival)
    + @chance(id, 2, card) * @value_after(id, 2, own, rival)
  sum.floor_div(certain)
}

pub spec fn Deals.value_after(self, id: TurnId, m: MoveNumber, own: Lane, rival: Card) -> Int {
  decreases (turn_count - id, 0)

  proof tree.is_in_order(id)

  match turns[id].next[m] {
    :turn(later) => @value(later, own, rival)
    :ends(ending) => @payoff(ending, own, rival)
    :illegal => 0
  }
}

// The chance that the rival plays to this turn with this card.
pub spec fn Deals.reach(self, id: TurnId, rival: Card) -> Int {
  decreases (id, 0)
  claim 0 <= result <= certain

  if id == tree.opening {
    return if rival == @tankard { 0 } else { certain }
  }

  proof tree.is_in_order(id)
  @reach_after(tree.branches[id].parent, tree.branches[id].move, rival)
}

pub spec fn Deals.reach_after(self, id: TurnId, m: MoveNumber, rival: Card) -> Int {
  decreases (id, 1)
  claim 0 <= result <= certain

  if turns[id].betting.seat == @learner { return @reach(id, rival) }
  (@reach(id, rival) * @chance(id, m, rival)).ceil_div(certain)
}

// What the deals that give the rival one card add to a total for making a move with `card`. That's
// a regret at the learner's turns, and a chance at the rival's.
pub spec fn Deals.gain(self, id: TurnId, m: MoveNumber, card: Lane, rival: Card) -> Int {
  if turns[id].betting.seat != @learner {
    return if card == rival { @reach_after(id, m, rival) } else { 0 }
  }

  if turns[id].next[m] is :illegal { return 0 }
  regret = @value_after(id, m, card, rival) - @value(id, card, rival)
  (regret * @reach(id, rival)).floor_div(certain)
}

// The same for all of the rival's cards in `low..end`.
pub spec fn Deals.gains(self, id: TurnId, m: MoveNumber, card: Lane, low: Card, end: Int) -> Int {
  require end <= top_card + 1
  decreases max(end, 0)

  if end <= low { return 0 }
  @gains(id, m, card, low, end - 1) + @gain(id, m, card, end - 1)
}

spec fn by_move(item: fn(MoveNumber) -> Weight) -> [Weight; 3] { [item(0), item(1), item(2)] }

spec fn by_card<T: Exact + Copy>(item: fn(Lane) -> T) -> ByCard<T> {
  opaque

  claim every card in 0..lanes { identical(result[card], item(card)) }

  var items = [item(0); lanes]
  for card in 0..lanes { items[card] = item(card) }
  items
}

spec fn by_clue<T: Exact + Copy>(item: fn(Slot) -> T) -> ByClue<T> {
  opaque

  claim every slot in 0..max_slots { identical(result[slot], item(slot)) }

  var items = [item(0); max_slots]
  for slot in 0..max_slots { items[slot] = item(slot) }
  items
}
