// House rules and made-up players for the tests to share.
import random
import ./brim { Rules, Sizes }
import ./chances { Weight }
import ./spots { ByMove, lanes }
import ./training { Player }

pub const dearest = Rules { ..brim.standard, ante: 10, bets: [20, 20, 20] }

// All of its numbers differ from the standard ones, and its bets from each other.
pub const snug = Rules {
  cards: 8,
  ante: 3,
  bets: [5, 1, 20],
  knock: Sizes { small: 2, middling: 6 },
}

pub const smallest = Rules {
  cards: 6,
  ante: 10,
  bets: [1, 1, 1],
  knock: Sizes { small: 2, middling: 4 },
}

// A player with the same leanings whatever it holds.
pub fn stubborn(plays: ByMove<Weight>, rules: Rules = brim.standard) -> Player {
  var player = Player.new(rules)
  for edit by_clue in player.lessons {
    for edit spot in by_clue { spot.plays = [plays; lanes] }
  }

  player
}

pub fn lopsided(seed: u16, rules: Rules = brim.standard) -> Player {
  var rng = random.new(seed), player = Player.new(rules)
  for edit by_clue in player.lessons {
    for edit spot in by_clue {
      for edit plays in spot.plays {
        for edit weight in plays { weight = rng.below(3) << rng.below(20) }
      }
    }
  }

  player
}
