// The plain version's loop: plays a run of deals against a frozen strategy, and tallies the
// regrets.
//
// One seat is the *learner* and the other its *rival*. The deals in one call share a tankard, and
// are played side by side in a grid, with a row for the rival's card and a lane for the learner's.
// Everything is rounded inside one cell, which is one deal, and cells are only ever added together.
// That's why the totals can't depend on how the deals were divided.
must only panic explicitly

import ./brim { Card, Ending, Move, Seat, max_stake, top_card }
import ./chances { Chance, Chances, certain, chance_bits }
import ./spots { ByCard, ByClue, ByMove, ByTurn, Lane, lanes, max_slots }
import ./tree { Next, TurnId, turn_count, turns }

// The chances that everyone plays by during one iteration.
pub type Policy = ByTurn<ByClue<ByCard<Chances>>>

// Calling is legal at every turn, so this is a valid policy to start filling in.
pub fn always_call() -> Policy {
  List.filled(turn_count, [[Chances { fold: 0, call: certain, raise: 0 }; lanes]; max_slots])
}

// One coin in fixed point. It's as large as it can be while an Entry fits in 32 bits.
pub const coin = 1 << 22

// What the learner expects to win from a deal.
const max_value = max_stake * coin
type Value = i32 where -max_value <= it <= max_value
type Grid = ByCard<ByCard<Value>>

// The deals that have this tankard, and give the rival a card in `low..=high`.
pub data Run { tankard: Card, low: Card, high: Card }

// One deal's regret is at most the gap between the best value and the worst.
pub const max_regret = 2 * max_value
type Regret = i32 where -max_regret <= it <= max_regret

pub const max_entry = top_card * max_regret
pub type Entry = i32 where -max_entry <= it <= max_entry

// At the learner's turns, an entry is the regret for not having made that move with that card. At
// the rival's, it's the chance that the rival, holding that card, plays to there and makes the
// move.
pub data Tally { tankard: Card, entries: ByTurn<ByMove<ByCard<Entry>>> }

// By tankard, rival's card and learner's card: 1 if the learner wins a showdown, -1 if it loses,
// and 0 if there's no such deal. That 0 makes all of an empty cell's values and regrets 0 too.
pub type Sign = i32 where -1 <= it <= 1

pub const signs: ByCard<ByCard<ByCard<Sign>>> = all_signs()

fn all_signs() -> ByCard<ByCard<ByCard<Sign>>> {
  var all: ByCard<ByCard<ByCard<Sign>>> = [[[0; lanes]; lanes]; lanes]
  for tankard in 1..=top_card {
    for rival in 1..=top_card {
      for own in 1..=top_card {
        if own == rival or own == tankard or rival == tankard { continue }
        all[tankard][rival][own] = if brim.beats(own, rival, tankard) { 1 } else { -1 }
      }
    }
  }

  all
}

type Walk { policy: read Policy, learner: Seat, run: Run }

pub fn gather(policy: Policy, learner: Seat, run: Run) -> Tally {
  var tally = Tally { tankard: run.tankard, entries: List.filled(turn_count, [[0; lanes]; 3]) }
  var reach: ByCard<Chance> = [0; lanes], values: Grid = [[0; lanes]; lanes]
  for rival in run.low..=run.high {
    if rival != run.tankard { reach[rival] = certain }
  }

  Walk { policy, learner, run }.visit(tree.opening, reach, edit values, edit tally)
  tally
}

// Works out each deal's value at this turn, and tallies the turn and all that follow it. `reach` is
// the chance that the rival plays to here with each card. Where it's 0, the row is skipped.
simd fn Walk.visit(self, id: TurnId, reach: ByCard<Chance>, edit values: Grid, edit tally: Tally) {
  turn = turns[id]
  chances = @policy[id][spots.slot_of(turn.betting.round, @run.tankard)]
  is_learning = turn.betting.seat == @learner

  var after: ByMove<Grid> = [[[0; lanes]; lanes]; 3]
  for m, move in Move.all {
    var onward = reach
    if not is_learning {
      for rival in 0..lanes { onward[rival] = both(reach[rival], chances[rival].of(move)) }
      for rival in 0..lanes { tally.entries[id][m][rival] = onward[rival] }
    }

    match turn.next[m] {
      :turn(later) => if onward.any(chance => chance > 0) {
        @visit(later, onward, edit after[m], edit tally)
      }
      :ends(ending) => @settle(ending, edit after[m])
      :illegal => {}
    }
  }

  if not is_learning {
    for rival in @run.low..=@run.high {
      if reach[rival] == 0 { continue }
      for own in 0..lanes {
        values[rival][own] = blend(chances[rival], after, rival, own)
      }
    }

    return
  }

  for rival in @run.low..=@run.high {
    if reach[rival] == 0 { continue }
    var row: ByCard<Value> = [0; lanes]
    for own in 0..lanes { row[own] = blend(chances[own], after, rival, own) }
    values[rival] = row
  }

  for m in 0..3 {
    if turn.next[m] is not :illegal {
      tally.entries[id][m] = regrets(@run, after[m], values, reach)
    }
  }
}

// Returns how much better one move would have done than the policy, for each of the learner's
// cards.
inline fn regrets(run: Run, after: Grid, values: Grid, reach: ByCard<Chance>) -> ByCard<Entry> {
  var sums: ByCard<Entry> = [0; lanes]
  for rival in run.low..run.high + 1 {
    // Each row adds at most one deal's regret, which is why the sums fit in 32 bits.
    invariant every own in 0..lanes { sums[own].abs() <= (rival - 1) * max_regret }

    if reach[rival] == 0 { continue }
    for own in 0..lanes {
      sums[own] += scale(after[rival][own] - values[rival][own], reach[rival])
    }
  }

  sums
}

inline fn Walk.settle(self, ending: Ending, edit values: Grid) {
  for rival in @run.low..=@run.high {
    row = signs[@run.tankard][rival]
    match ending {
      :folded(quitter, stake) => {
        won = i32(if quitter == @learner { -stake } else { stake }) * coin
        for own in 0..lanes {
          values[rival][own] = if row[own] == 0 { 0 } else { won }
        }
      }
      :showdown(stake) => for own in 0..lanes { values[rival][own] = row[own] * i32(stake) * coin }
    }
  }
}

// Returns the chance that two things both happen. It rounds up, so that it's only 0 if one of them
// is. Otherwise a deal's value could be skipped while an earlier turn still needed it.
inline fn both(a: Chance, b: Chance) -> Chance { i32((Int(a) * b + certain - 1) >> chance_bits) }

// Returns the average of one deal's values after each move, by the moves' chances.
inline fn blend(chances: Chances, after: ByMove<Grid>, rival: Card, own: Lane) -> Value {
  sum = Int(chances.fold) * after[0][rival][own]
    + Int(chances.call) * after[1][rival][own]
    + Int(chances.raise) * after[2][rival][own]
  i32(sum >> chance_bits)
}

inline fn scale(gain: Regret, reach: Chance) -> Regret { i32((Int(gain) * reach) >> chance_bits) }
