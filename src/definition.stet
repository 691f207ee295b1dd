// What training should give, one deal at a time. It has no threads and skips nothing. Only proofs
// use it.
import ./brim { Card, Deal, Ending, Move, Seat, top_card }
import ./chances { certain }
import ./spots { Lane, MoveNumber }
import ./tally { Policy, coin }
import ./tree { TurnId, turn_count, turns }

// The deals that have one tankard, in one iteration.
pub spec data Deals { policy: Policy, learner: Seat, tankard: Card }

// The chance that whoever is to move makes this move with this card.
pub spec fn Deals.chance(self, id: TurnId, m: MoveNumber, card: Lane) -> Int {
  claim 0 <= result <= certain

  @policy[id][spots.slot_of(turns[id].betting.round, @tankard)][card].of(Move.all[m])
}

// What the learner wins in fixed point, or 0 if there's no such deal.
pub spec fn Deals.payoff(self, ending: Ending, own: Lane, rival: Card) -> Int {
  if own == 0 or own == rival or own == @tankard or rival == @tankard { return 0 }
  (first, second) = if @learner is :first { (own, rival) } else { (rival, own) }
  ending.winnings(Deal { first, second, tankard: @tankard }, @learner) * coin
}

// What the learner expects to win from this turn on, rounded down.
pub spec fn Deals.value(self, id: TurnId, own: Lane, rival: Card) -> Int {
  decreases (turn_count - id, 1)

  card = if turns[id].betting.seat == @learner { own } else { rival }
  sum = @chance(id, 0, card) * @value_after(id, 0, own, rival)
    + @chance(id, 1, card) * @value_after(id, 1, own, rival)
    + @chance(id, 2, card) * @value_after(id, 2, own, rival)
  sum.floor_div(certain)
}

pub spec fn Deals.value_after(self, id: TurnId, m: MoveNumber, own: Lane, rival: Card) -> Int {
  decreases (turn_count - id, 0)

  proof tree.is_in_order(id)

  match turns[id].next[m] {
    :turn(later) => @value(later, own, rival)
    :ends(ending) => @payoff(ending, own, rival)
    :illegal => 0
  }
}

// The chance that the rival plays to this turn with this card.
pub spec fn Deals.reach(self, id: TurnId, rival: Card) -> Int {
  decreases (id, 0)

  if id == tree.opening {
    return if rival == @tankard { 0 } else { certain }
  }

  proof tree.is_in_order(id)
  @reach_after(tree.branches[id].parent, tree.branches[id].move, rival)
}

pub spec fn Deals.reach_after(self, id: TurnId, m: MoveNumber, rival: Card) -> Int {
  decreases (id, 1)

  if turns[id].betting.seat == @learner { return @reach(id, rival) }
  (@reach(id, rival) * @chance(id, m, rival)).ceil_div(certain)
}

// What the deals that give the rival one card add to a total for making a move with `card`. That's
// a regret at the learner's turns, and a chance at the rival's.
pub spec fn Deals.gain(self, id: TurnId, m: MoveNumber, card: Lane, rival: Card) -> Int {
  if turns[id].betting.seat != @learner {
    return if card == rival { @reach_after(id, m, rival) } else { 0 }
  }

  if turns[id].next[m] is :illegal { return 0 }
  regret = @value_after(id, m, card, rival) - @value(id, card, rival)
  (regret * @reach(id, rival)).floor_div(certain)
}

// The same for all of the rival's cards in `low..end`.
pub spec fn Deals.gains(self, id: TurnId, m: MoveNumber, card: Lane, low: Card, end: Int) -> Int {
  require end <= top_card + 1
  decreases max(end, 0)

  if end <= low { return 0 }
  @gains(id, m, card, low, end - 1) + @gain(id, m, card, end - 1)
}
