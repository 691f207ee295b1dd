import random
import ../tree { turns }
import ./grid { Grid }
import ./learning { choice_count, step }
import ./model { Subgame }
import ./vec { by_lane, width }

test "each lane gathers what its deals do when played one at a time" (seed: u32, learner: Seat) {
  var rng = random.new(seed), games = List<Subgame>()
  for _ in 0..width {
    root = if seed % 2 == 0 { 0 } else { layout.after(tree.opening, rng.below(route_count)) }
    games.push(Subgame.wild(edit rng, root))
  }

  var odds = [[model.odds_of(games, :first, 0); rank_count]; 2]
  for seat in Seat.all {
    for rank in 0..rank_count { odds[Int(seat)][rank] = model.odds_of(games, seat, rank) }
  }

  stake = by_lane(k => layout.stake(games[k].root))
  starts = List.filled_by(rank_count, rank => by_lane(k => F64(games[k].starts[rank]) * step))
  var values: Grid = [[all(0.0); rank_count]; rank_count], scratch = Scratch.new()
  var gains = [all(0.0); rank_count * width]
  gather(
    learner,
    Stakes.of(stake, turns[games[0].root].betting.round),
    starts,
    odds,
    edit gains,
    edit scratch,
    (route, own, rival) => by_lane(k => F64(games[k].values[route][own][rival]) + high.bias),
    (own, rival, value) => { values[own][rival] = value },
  )

  for k, game in games {
    expected = game.play(learner)
    for rank in 0..rank_count {
      for rival in 0..rank_count {
        if rival == rank { continue }
        expect values[rank][rival].lanes[k] - high.bias == F64(expected.values[rank][rival])
      }

      for choice in 0..choice_count {
        expect gains[rank * width + k].lanes[choice] == F64(expected.gains[rank][choice])
      }

      later = onward(starts[rank], odds[Int(learner.other())][rank], learner)
      for route in 0..route_count {
        expect later[route].lanes[k] == F64(expected.onward[rank][route]) * step
      }
    }
  }
}
