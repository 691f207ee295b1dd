// Divides the plain version's deals among threads. The smallest unit is a *row*, which is all the
// deals with one tankard and one card for the rival. The rows where those are the same card are
// simply empty.
must only panic explicitly

import ./brim { Card, DeckSize, top_card }
import ./tally { Run }

pub const max_rows = top_card * top_card

pub fn row_count(cards: DeckSize) -> ShareCount { cards * cards }

// The number of threads that have deals to play.
pub type ShareCount = Int where 1 <= it <= max_rows

pub fn share_count(cards: DeckSize, threads: Int) -> ShareCount {
  require threads >= 1

  min(threads, row_count(cards))
}

// Returns the deals with this tankard that belong to this share, if any do.
pub fn run_of(cards: DeckSize, share: Int, count: ShareCount, tankard: Card) -> Run? {
  require 0 <= share < count

  rows_before = (tankard - 1) * cards
  low = max(first_row(cards, share, count) - rows_before + 1, 1)
  high = min(first_row(cards, share + 1, count) - rows_before, cards)
  if low <= high { Run { tankard, low, high } } else { none }
}

pub fn first_row(cards: DeckSize, share: Int, count: ShareCount) -> Int {
  require 0 <= share <= count

  share * row_count(cards) / count
}

spec fn has_row(
  cards: DeckSize,
  share: Int,
  count: ShareCount,
  tankard: Card,
  rival: Card,
) -> Bool {
  0 <= share < count
    and run_of(cards, share, count, tankard) is some(run)
    and run.tankard == tankard
    and run.low <= rival <= run.high
}

// However many threads there are, every deal is played by exactly one of them.
pub proof fn every_row_has_one_share(
  cards: DeckSize,
  count: ShareCount,
  tankard: Card,
  rival: Card,
) {
  require tankard <= cards, rival <= cards

  spec row = (tankard - 1) * cards + rival - 1
  spec owner = ((row + 1) * count - 1) / row_count(cards)
  claim 0 <= owner < count
  claim every share in 0..count {
    has_row(cards, share, count, tankard, rival) == (share == owner)
  }

  prove every share in 0..=count { (first_row(cards, share, count) <= row) == (share <= owner) }
}
