// The terms that the claims about an evening use. Each asks about the calls that `run` has made so
// far, in which an edited argument has the value that the call left in it.
part of play_command

// You speak first in the first hand, and never have the same seat twice running.
spec fn is_next_seat(seat: Seat) -> Bool {
  if play_hand called {
    last play_hand(_, _, previous, _) returned _ and seat != previous
  } else {
    seat is :first
  }
}

// The cardsharp is as the last hand left it, or as the seed made it.
spec fn is_as_left(sharp: Sharp, player: Player, seed: i128) -> Bool {
  identical(sharp, left_by_hands(Sharp(player, seed)))
}

spec fn left_by_hands(at_first: Sharp) -> Sharp {
  if last play_hand(left, _, _, _) returned _ { left } else { at_first }
}

// The deck is as the last shuffle left it, or as the seed made it.
spec fn is_deck_as_left(deck: Rng, seed: i128) -> Bool {
  identical(deck, left_by_shuffles(random.stream(seed, 0)))
}

spec fn left_by_shuffles(at_first: Rng) -> Rng {
  if last shuffle(left, _) returned _ { left } else { at_first }
}

// The deal comes from the one shuffle since the last hand.
spec fn is_fresh(deal: Deal) -> Bool {
  shuffle.calls.size == play_hand.calls.size + 1 and last shuffle returned dealt and dealt == deal
}

// After the greeting, each hand has its number, its play and the standing, in that order.
spec fn is_number_due(number: Int) -> Bool {
  greet called
    and number == play_hand.calls.size + 1
    and number == announce_number.calls.size + 1
    and number == announce_standing.calls.size + 1
}

spec fn is_hand_due() -> Bool { announce_number.calls.size == play_hand.calls.size + 1 }

spec fn is_standing_due(purse: Purse) -> Bool {
  play_hand.calls.size == announce_standing.calls.size + 1
    and last play_hand returned some(score)
    and purse == last_standing() + score.won
}

// The farewell comes once, after a hand that you left, and tells of the hands before that one.
spec fn is_farewell_due(purse: Purse, hands: Int) -> Bool {
  last play_hand returned none
    and see_off never called
    and purse == last_standing()
    and hands == announce_standing.calls.size
}

spec fn last_standing() -> Int {
  if last announce_standing(purse) returned _ { purse } else { 0 }
}

// Each player's count is the sum of their own bluffs, over the hands that were finished.
spec fn is_sum_of_hands(counted: Bluffs) -> Bool {
  every bluffer: Bluffer {
    counted.by(bluffer) == play_hand.calls.sum(call => {
      if call.result is some(some(score)) { score.bluffs.by(bluffer) } else { 0 }
    })
  }
}

// What the loop keeps true. Nobody can bluff twice in a hand, so the counts can't overflow.
spec fn is_between_hands(hands: Int, purse: Purse, counted: Bluffs) -> Bool {
  greet called
    and see_off never called
    and purse == last_standing()
    and is_sum_of_hands(counted)
    and (every bluffer: Bluffer { 0 <= counted.by(bluffer) <= hands })
    and hands == shuffle.calls.size == play_hand.calls.size
    and hands == announce_number.calls.size == announce_standing.calls.size
    and if hands == 0 {
      play_hand never called
    } else {
      last play_hand(_, _, previous, _) returned _ and (previous is :first) == (hands % 2 == 1)
    }
}
