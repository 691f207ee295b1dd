// House rules for the tests to share.
import ./brim { Rules, Sizes }

pub const dearest = Rules { ..brim.default_rules, ante: 10, bets: [20, 20, 20] }

// All of its numbers differ from the default ones, and its bets from each other.
pub const snug = Rules {
  cards: 8,
  ante: 3,
  bets: [5, 1, 20],
  knock: Sizes { small: 2, middling: 6 },
}

pub const smallest = Rules {
  cards: 6,
  ante: 10,
  bets: [1, 1, 1],
  knock: Sizes { small: 2, middling: 4 },
}
