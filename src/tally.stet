// The plain version's loop: plays a run of deals against a frozen strategy, and tallies the
// regrets.
//
// One seat is the *learner* and the other its *rival*. The deals in one call share a tankard, and
// are played side by side in a grid, with a row for the rival's card and a lane for the learner's.
// Everything is rounded inside one cell, which is one deal, and cells are only ever added together.
// That's why the totals can't depend on how the deals were divided.
must only panic explicitly

import ./brim { Card, Ending, Move, Rules, Seat, max_stake, top_card }
import ./chances { Chance, Chances, certain, chance_bits }
import ./definition { Deals }
import ./spots { ByCard, ByClue, ByMove, ByTurn, Lane, MoveNumber, lanes }
import ./tree { Next, TurnId, branches, turn_count, turns }

part proofs/tally

// The chances that everyone plays by during one iteration.
pub type Policy = ByTurn<ByClue<ByCard<Chances>>>

// Calling is legal at every turn, so this fills the parts of a policy that nobody can be at.
pub const only_call = Chances { fold: 0, call: certain, raise: 0 }

// One coin in fixed point, whatever the stakes. A Regret has to fit in 32 bits.
pub const coin = 1 << 22

// What the learner expects to win from a deal.
const max_value = max_stake * coin
type Value = i32 where -max_value <= it <= max_value
type Grid = ByCard<ByCard<Value>>

// The deals that have this tankard, and give the rival a card in `low..=high`.
pub data Run { tankard: Card, low: Card, high: Card }

// One deal's regret is at most the gap between the best value and the worst.
const max_regret = 2 * max_value
type Regret = i32 where -max_regret <= it <= max_regret

pub const max_entry = top_card * max_regret
pub type Entry = Int where -max_entry <= it <= max_entry

// At the learner's turns, an entry is the regret for not having made that move with that card. At
// the rival's, it's the chance that the rival, holding that card, plays to there and makes the
// move.
pub data Tally { tankard: Card, entries: ByTurn<ByMove<ByCard<Entry>>> }

// By tankard, rival's card and learner's card: 1 if the learner wins a showdown, -1 if it loses,
// and 0 if two of those are the same. That 0 makes all of an empty cell's values and regrets 0 too.
pub type Sign = i32 where -1 <= it <= 1

pub const signs: ByCard<ByCard<ByCard<Sign>>> = all_signs()

fn all_signs() -> ByCard<ByCard<ByCard<Sign>>> {
  var all: ByCard<ByCard<ByCard<Sign>>> = [[[0; lanes]; lanes]; lanes]
  for tankard in 1..=top_card {
    for rival in 1..=top_card {
      for own in 1..=top_card {
        if own == rival or own == tankard or rival == tankard { continue }
        all[tankard][rival][own] = if brim.beats(own, rival, tankard) { 1 } else { -1 }
      }
    }
  }

  all
}

// Whether a turn's entries are what this run of the deals should give.
pub spec fn is_tallied(entries: ByMove<ByCard<Entry>>, deals: Deals, run: Run, id: TurnId) -> Bool {
  opaque

  every m in 0..3 { are_gains(entries[m], deals, run, id, m) }
}

pub spec fn are_gains(
  entries: ByCard<Entry>,
  deals: Deals,
  run: Run,
  id: TurnId,
  m: MoveNumber,
) -> Bool {
  every card in 0..lanes {
    entries[card] == deals.gains(id, m, card, run.low, run.high + 1)
  }
}

type Walk { rules: Rules, policy: read Policy, learner: Seat, run: Run }

pub fn gather(rules: Rules, policy: Policy, learner: Seat, run: Run) -> Tally {
  spec deals = Deals { rules, policy, learner, tankard: run.tankard }
  claim result.tankard == run.tankard
  claim every id in 0..turn_count { is_tallied(result.entries[id], deals, run, id) }

  var tally = Tally { tankard: run.tankard, entries: List.filled(turn_count, [[0; lanes]; 3]) }
  var reach: ByCard<Chance> = [0; lanes], values: Grid = [[0; lanes]; lanes]
  for rival in run.low..=run.high {
    if rival != run.tankard { reach[rival] = certain }
  }

  Walk { rules, policy, learner, run }.visit(tree.opening, reach, edit values, edit tally)
  tally
}

// Works out each deal's value at this turn, and tallies the turn and all that follow it. `reach` is
// the chance that the rival plays to here with each card. Where it's 0, the row is skipped.
simd fn Walk.visit(self, id: TurnId, reach: ByCard<Chance>, edit values: Grid, edit tally: Tally) {
  spec deals = @deals()
  spec end = branches[id].end
  proved require is_reach(reach, deals, @run, id), are_blank(tally, id, end)
  claim are_values(values, deals, @run, id)
  claim are_tallied(tally, deals, @run, id, end) and only_differ_in(tally, old tally, id, end)

  proof tree.is_in_order(id)
  turn = turns[id]
  is_learning = turn.betting.seat == @learner

  var after: ByMove<Grid> = [[[0; lanes]; lanes]; 3]
  for m in 0..3 {
    invariant is_learning or every k in 0..m { are_gains(tally.entries[id][k], deals, @run, id, k) }
    invariant are_tallied(tally, deals, @run, id + 1, tree.end_of_moves(id, m))
    invariant only_differ_in(tally, old tally, id, tree.end_of_moves(id, m))

    onward = if is_learning {
      reach
    } else {
      @follow_rival(id, m, reach, edit tally.entries[id][m])
    }

    @visit_move(id, m, onward, edit after[m], edit tally)
  }

  @blend_all(id, reach, after, edit values)
  if is_learning {
    for m in 0..3 {
      invariant every k in 0..m { are_gains(tally.entries[id][k], deals, @run, id, k) }

      tally.entries[id][m] = @regrets(id, m, after[m], values, reach)
    }
  }
}

// Does the same for whatever comes after one move.
simd fn Walk.visit_move(
  self,
  id: TurnId,
  m: MoveNumber,
  reach: ByCard<Chance>,
  edit values: Grid,
  edit tally: Tally,
) {
  spec deals = @deals()
  spec start = tree.end_of_moves(id, m)
  spec end = tree.end_of_moves(id, m + 1)
  proved require is_reach_after(reach, deals, @run, id, m), are_blank(tally, start, end)
  proved require is_zero(values)
  claim are_values_after(values, deals, @run, id, m)
  claim are_tallied(tally, deals, @run, start, end) and only_differ_in(tally, old tally, start, end)

  prove tree.is_linked(id, m) by { tree.is_in_order(id) }
  match turns[id].next[m] {
    :turn(later) => if reach.any(chance => chance > 0) {
      @visit(later, reach, edit values, edit tally)
    } else {
      prove every t in 0..turn_count {
        if start <= t < end { is_tallied(tally.entries[t], deals, @run, t) }
      } by {
        can_skip(tally.entries[t], deals, @run, later, t)
      }
    }
    :ends(ending) => @settle(ending, edit values)
    :illegal => {}
  }
}

inline fn Walk.chances(self, id: TurnId) -> read ByCard<Chances> {
  @policy[id][spots.slot_of(@rules, turns[id].betting.round, @run.tankard)]
}

// Returns the chance that the rival plays to its turn and makes this move, and sets `plays` to it.
inline fn Walk.follow_rival(
  self,
  id: TurnId,
  m: MoveNumber,
  reach: ByCard<Chance>,
  edit plays: ByCard<Entry>,
) -> ByCard<Chance> {
  spec deals = @deals()
  proved require is_reach(reach, deals, @run, id), turns[id].betting.seat != @learner
  claim is_reach_after(result, deals, @run, id, m) and are_gains(plays, deals, @run, id, m)

  chances = @chances(id)
  var onward = reach
  for rival in 0..lanes {
    onward[rival] = both(reach[rival], chances[rival].of(Move.all[m]))
  }

  prove is_reach_after(onward, deals, @run, id, m)
  for rival in 0..lanes { plays[rival] = onward[rival] }
  prove every card in 0..lanes {
    plays[card] == deals.gains(id, m, card, @run.low, @run.high + 1)
  } by {
    plays_have_one_row(deals, id, m, card, @run.low, @run.high + 1)
  }

  onward
}

// Sets each deal's value at this turn, from its values after each move.
inline fn Walk.blend_all(
  self,
  id: TurnId,
  reach: ByCard<Chance>,
  after: ByMove<Grid>,
  edit values: Grid,
) {
  spec deals = @deals()
  proved require is_reach(reach, deals, @run, id)
  proved require every m in 0..3 { are_values_after(after[m], deals, @run, id, m) }
  claim are_values(values, deals, @run, id)

  chances = @chances(id)
  if turns[id].betting.seat != @learner {
    for rival in @run.low..@run.high + 1 {
      if reach[rival] == 0 { continue }
      edit row = values[rival]
      for own in 0..lanes {
        invariant every done in 0..own { row[done] == deals.value(id, done, rival) }

        proof blends_to_value(chances[rival], after, deals, @run, id, own, rival)
        row[own] = blend(chances[rival], after, rival, own)
      }
    }

    return
  }

  for rival in @run.low..@run.high + 1 {
    if reach[rival] == 0 { continue }
    var row: ByCard<Value> = [0; lanes]
    for own in 0..lanes {
      invariant every done in 0..own { row[done] == deals.value(id, done, rival) }

      proof blends_to_value(chances[own], after, deals, @run, id, own, rival)
      row[own] = blend(chances[own], after, rival, own)
    }

    values[rival] = row
  }
}

// Returns how much better one move would have done than the policy, for each of the learner's
// cards.
inline fn Walk.regrets(
  self,
  id: TurnId,
  m: MoveNumber,
  after: Grid,
  values: Grid,
  reach: ByCard<Chance>,
) -> ByCard<Entry> {
  spec deals = @deals()
  proved require is_reach(reach, deals, @run, id), turns[id].betting.seat == @learner
  proved require are_values_after(after, deals, @run, id, m), are_values(values, deals, @run, id)
  claim are_gains(result, deals, @run, id, m)

  var sums: ByCard<Entry> = [0; lanes]
  is_illegal = turns[id].next[m] is :illegal
  for rival in @run.low..@run.high + 1 {
    // Each row adds at most one deal's regret, which is why the sums stay in range.
    invariant every own in 0..lanes { sums[own].abs() <= (rival - 1) * max_regret }

    if reach[rival] == 0 or is_illegal { continue }

    for own in 0..lanes {
      sums[own] += scale(after[rival][own] - values[rival][own], reach[rival])
    }
  }

  sums
}

inline fn Walk.settle(self, ending: Ending, edit values: Grid) {
  spec deals = @deals()
  claim every rival in @run.low..=@run.high { are_payoffs(values[rival], deals, ending, rival) }

  stake = i32(ending.stake(@rules)) * coin
  won = if ending is :folded(quitter, _) and quitter == @learner { -stake } else { stake }

  // A card that isn't in this deck has nothing at stake.
  var stakes: ByCard<Value> = [0; lanes]
  for own in 0..lanes {
    stakes[own] = if own <= @rules.cards { won } else { 0 }
  }

  for rival in @run.low..@run.high + 1 {
    invariant every done in @run.low..rival { are_payoffs(values[done], deals, ending, done) }

    prove every own in 0..lanes { has_right_sign(@run.tankard, rival, own) } by {
      sign_is_right(@run.tankard, rival, own)
    }

    row = signs[@run.tankard][rival]

    // Without this step, the proof needs a long search.
    prove every own in 0..lanes {
      spec payoff = deals.payoff(ending, own, rival)
      if row[own] == 0 {
        payoff == 0
      } else if row[own] < 0 and ending is :showdown(_) {
        payoff == -stakes[own]
      } else {
        payoff == stakes[own]
      }
    }

    match ending {
      :folded(_, _) => for own in 0..lanes {
        values[rival][own] = if row[own] == 0 { 0 } else { stakes[own] }
      }
      :showdown(_) => for own in 0..lanes { values[rival][own] = row[own] * stakes[own] }
    }

    prove are_payoffs(values[rival], deals, ending, rival)
  }
}

// Returns the chance that two things both happen. It rounds up, so that it's only 0 if one of them
// is. Otherwise a deal's value could be skipped while an earlier turn still needed it.
inline fn both(a: Chance, b: Chance) -> Chance { i32((Int(a) * b + certain - 1) >> chance_bits) }

// Returns the average of one deal's values after each move, by the moves' chances.
inline fn blend(chances: Chances, after: ByMove<Grid>, rival: Card, own: Lane) -> Value {
  sum = Int(chances.fold) * after[0][rival][own]
    + Int(chances.call) * after[1][rival][own]
    + Int(chances.raise) * after[2][rival][own]
  i32(sum >> chance_bits)
}

inline fn scale(gain: Regret, reach: Chance) -> Regret { i32((Int(gain) * reach) >> chance_bits) }
