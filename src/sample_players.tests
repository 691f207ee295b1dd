// Players for the tests to share.
import random
import ./brim { Rules }
import ./chances { Weight, max_weight }
import ./spots { ByMove, lanes, max_slots }
import ./training { Count, Lessons, Player }
import ./tree { turn_count }

pub fn trained(iterations: Count, rules: Rules = brim.default_rules, threads: Int = 1) -> Player {
  var player = Player.new(rules)
  player.train_to(iterations, threads)
  player
}

// Goes on from any player, and only ever by the plain version.
pub fn plainly_trained(take player: Player, target: Count, threads: Int = 1) -> Player {
  player.plain_train_to(target, threads)
  player
}

// An untrained player, which moves the same way with any card.
pub const novice = Player.new()

// One that's trained enough for its moves to depend on its card.
pub const veteran = trained(30)

// A player whose every total is as large as a total can be.
pub fn largest(iterations: Count, rules: Rules) -> Player {
  full = Lessons { regrets: [[max_weight; 3]; lanes], plays: [[max_weight; 3]; lanes] }
  Player { rules, iterations, lessons: List.filled(turn_count, [full; max_slots]) }
}

// A player with the same leanings whatever it holds.
pub fn stubborn(plays: ByMove<Weight>, rules: Rules = brim.default_rules) -> Player {
  var player = Player.new(rules)
  for edit by_clue in player.lessons {
    for edit spot in by_clue { spot.plays = [plays; lanes] }
  }

  player
}

// A player with random leanings, among which are zeros and some far larger than the others.
pub fn lopsided(seed: u16, rules: Rules = brim.default_rules) -> Player {
  var rng = random.new(seed), player = Player.new(rules)
  for edit by_clue in player.lessons {
    for edit spot in by_clue {
      for edit plays in spot.plays {
        for edit weight in plays { weight = rng.below(3) << rng.below(20) }
      }
    }
  }

  player
}
