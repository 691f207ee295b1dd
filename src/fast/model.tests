// What the tests of the rounds share: random chances, and one round played in whole numbers.
import random { Rng }
import ../brim { Card, Deal, Move, Seat }
import ../chances { Chances, Weight, certain }
import ../tally { coin }
import ../tree { Next, TurnId, turns }
import ./grid { ByRank, Rank, card_of, rank_count }
import ./layout { ByRoute, route_count }
import ./learning { ByChoice, Odds, choice_count }
import ./vec { all }

// One subgame. `values` has what each deal is worth after each route, if there's a later round.
pub data Subgame {
  root: TurnId,
  tankard: Card,
  starts: ByRank<Int>,
  regrets: [ByRank<ByChoice<Weight>>; 2],
  values: ByRoute<ByRank<ByRank<Int>>>,
}

// Among its chances are zeros, certainties and ones too small to survive rounding.
pub fn Subgame.wild(edit rng: Rng, root: TurnId) -> Subgame {
  var game = Subgame {
    root,
    tankard: rng.below(11) + 1,
    starts: [0; rank_count],
    regrets: [[[0; choice_count]; rank_count]; 2],
    values: [[[0; rank_count]; rank_count]; route_count],
  }

  is_extreme = rng.below(4) == 0
  for edit start in game.starts {
    start = if is_extreme { certain } else { min(rng.below(3) * rng.below(certain), certain) }
  }

  for edit by_rank in game.regrets {
    for edit regrets in by_rank {
      for edit regret in regrets { regret = rng.below(2) * rng.below(1 << rng.below(30)) }
    }
  }

  limit = brim.max_default_stake * coin
  for edit by_own in game.values {
    for edit by_rival in by_own {
      sign = 2 * rng.below(2) - 1
      for edit value in by_rival {
        value = if is_extreme { sign * limit } else { rng.below(2 * limit + 1) - limit }
      }
    }
  }

  game
}

pub fn odds_of(games: [Subgame], seat: Seat, rank: Rank) -> Odds {
  var peak = all(0.0)
  learning.match_regrets(regrets_of(games, seat, rank), edit peak)
}

pub fn regrets_of(games: [Subgame], seat: Seat, rank: Rank) -> ByChoice<vec.Vec> {
  var regrets = [all(0.0); choice_count]
  for choice in 0..choice_count {
    regrets[choice] =
      vec.by_lane(k => learning.regret_as_float(games[k].regrets[Int(seat)][rank][choice]))
  }

  regrets
}

// `gains` is by the learner's rank, and `plays` and `onward` are by the rival's.
pub data Played {
  values: ByRank<ByRank<Int>> = [[0; rank_count]; rank_count],
  gains: ByRank<ByChoice<Int>> = [[0; choice_count]; rank_count],
  plays: ByRank<ByChoice<Int>> = [[0; choice_count]; rank_count],
  onward: ByRank<ByRoute<Int>> = [[0; route_count]; rank_count],
}

pub fn Subgame.play(self, learner: Seat) -> Played {
  var played = Played {}
  for own in 0..rank_count {
    for rival in 0..rank_count {
      if own == rival { continue }
      value = @walk(learner, own, rival, :turn(@root), @starts[rival], edit played)
      played.values[own][rival] = value
    }
  }

  played
}

fn Subgame.walk(
  self,
  learner: Seat,
  own: Rank,
  rival: Rank,
  next: Next,
  reach: Int,
  edit played: Played,
) -> Int {
  (mine, theirs) = (card_of(own, @tankard), card_of(rival, @tankard))
  (first, second) = if learner is :first { (mine, theirs) } else { (theirs, mine) }
  if next is :ends(ending) {
    return ending.winnings(brim.default_rules, Deal { first, second, tankard: @tankard }, learner)
      * coin
  }

  :turn(id) = next else return 0
  betting = turns[id].betting
  if betting.round != turns[@root].betting.round {
    for route in 0..route_count {
      if layout.after(@root, route) != id { continue }
      played.onward[rival][route] = reach
      return @values[route][own][rival]
    }
  }

  is_learning = betting.seat == learner
  var weights: [Weight; 3] = [0; 3], choices = [0; 3]
  for choice in 0..choice_count {
    place = layout.place(@root, betting.seat, choice)
    if place.turn != id { continue }
    choices[Int(place.move)] = choice
    weights[Int(place.move)] =
      @regrets[Int(betting.seat)][if is_learning { own } else { rival }][choice]
  }

  odds = chances.in_proportion(weights, betting)
  var after = [0; 3]
  for m, move in Move.all {
    if not betting.allows(move) { continue }
    onward = if is_learning { reach } else { (reach * odds.of(move)).ceil_div(certain) }
    if not is_learning { played.plays[rival][choices[m]] = onward }
    after[m] = @walk(learner, own, rival, turns[id].next[m], onward, edit played)
  }

  value = Move.all.sum(move => after[Int(move)] * odds.of(move)).floor_div(certain)
  for m, move in Move.all {
    if is_learning and betting.allows(move) {
      played.gains[own][choices[m]] += ((after[m] - value) * reach).floor_div(certain)
    }
  }

  value
}
