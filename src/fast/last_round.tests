import random
import ../training { slowest_fade }
import ./layout { route_count }
import ./learning { step }
import ../tree
import ./model { Subgame }
import ./vec { by_lane, width }

fn side_of(games: [Subgame], seat: Seat) -> Side {
  var side = Side {
    regrets: [model.regrets_of(games, seat, 0); rank_count],
    odds: [model.odds_of(games, seat, 0); rank_count],
    plays: [[all(learning.plays_as_float(0)); choice_count]; rank_count],
  }

  for rank in 0..rank_count {
    side.regrets[rank] = model.regrets_of(games, seat, rank)
    side.odds[rank] = model.odds_of(games, seat, rank)
  }

  side
}

test "each lane learns what its deals teach when played one at a time" (seed: u32, learner: Seat) {
  var rng = random.new(seed), games = List<Subgame>()
  for _ in 0..width {
    root = layout.after(layout.after(tree.opening, rng.below(route_count)), rng.below(route_count))
    games.push(Subgame.wild(edit rng, root))
  }

  var sides = [side_of(games, :first), side_of(games, :second)]
  var values: Grid = [[all(0.0); rank_count]; rank_count], scratch = Scratch.new()
  stake = by_lane(k => layout.stake(games[k].root))
  starts = List.filled_by(rank_count, rank => by_lane(k => F64(games[k].starts[rank]) * step))
  _ = play(learner, stake, starts, Fading(0), edit sides, edit values, edit scratch)

  for k, game in games {
    expected = game.play(learner)
    for rank in 0..rank_count {
      for rival in 0..rank_count {
        if rival == rank { continue }
        expect values[rank][rival].lanes[k] - high.bias == F64(expected.values[rank][rival])
      }

      for choice in 0..choice_count {
        before = game.regrets[Int(learner)][rank][choice]
        expect learning.regret_as_int(sides[Int(learner)].regrets[rank][choice].lanes[k])
          == max(before - (before >> slowest_fade) + expected.gains[rank][choice], 0)
        expect learning.plays_as_int(sides[Int(learner.other())].plays[rank][choice].lanes[k])
          == expected.plays[rank][choice]
      }
    }
  }
}
