// The play command: deals hands between a person and the cardsharp until the person leaves.
import io
import random { Rng }
import ./bluffs { Bluffer, Bluffs }
import ./brim { Card, Deal, DeckSize, Seat }
import ./play/hand { Sharp, play_hand }
import ./play/narration { Purse, announce_number, announce_standing, greet, see_off }
import ./training { Player }

pub fn run(player: Player, seed: i128) {
  // You speak first in the first hand, and never have the same seat twice running.
  claim before play_hand(_, _, seat, _) {
    if play_hand called {
      last play_hand(_, _, previous, _) returned _ and seat != previous
    } else {
      seat is :first
    }
  }

  // Each hand finds the cardsharp and the deck as the last one left them, so no card can sway
  // either in between.
  claim before play_hand(sharp, deal, _, _) {
    identical(sharp, left_by_hands(Sharp(player, seed)))
      and shuffle.calls.size == play_hand.calls.size + 1
      and last shuffle returned dealt
      and dealt == deal
  }

  claim before shuffle(deck, size) {
    identical(deck, left_by_shuffles(random.stream(seed, 0))) and size == player.rules.cards
  }

  // Outside the hands, it only prints these lines, each in its turn, and they're made from the
  // count of hands and what each one came to.
  claim never uses Stdout except [greet, announce_number, play_hand, announce_standing, see_off]
  claim never uses Log
  claim before greet() { greet never called }
  claim before announce_number(number) {
    greet called
      and number == play_hand.calls.size + 1
      and number == announce_number.calls.size + 1
      and number == announce_standing.calls.size + 1
  }

  claim before play_hand(_, _, _, _) { announce_number.calls.size == play_hand.calls.size + 1 }

  claim before announce_standing(purse) {
    play_hand.calls.size == announce_standing.calls.size + 1
      and last play_hand returned some(score)
      and purse == last_standing() + score.won
  }

  claim before see_off(purse, hands, _) {
    last play_hand returned none
      and see_off never called
      and purse == last_standing()
      and hands == announce_standing.calls.size
  }

  claim before see_off(_, _, total) { is_sum_of_hands(total) }
  claim if succeeds { see_off called }

  // The deck has its own generator, so that a seed deals the same cards however they're played.
  var deck = random.stream(seed, 0), sharp = Sharp(player, seed)
  var input = io.stdin(), hands = 0, purse: Purse = 0, counted = Bluffs {}
  greet()
  loop {
    invariant identical(sharp, left_by_hands(Sharp(player, seed)))
    invariant greet called and see_off never called and purse == last_standing()
    invariant is_sum_of_hands(counted)
    invariant every bluffer: Bluffer { 0 <= counted.by(bluffer) <= hands }
    invariant hands == shuffle.calls.size == play_hand.calls.size
    invariant hands == announce_number.calls.size == announce_standing.calls.size
    invariant if hands == 0 {
      play_hand never called
    } else {
      last play_hand(_, _, previous, _) returned _ and (previous is :first) == (hands % 2 == 1)
    }

    you: Seat = if hands % 2 == 0 { :first } else { :second }
    number = hands.checked_add(1) else panic("nobody plays for that long")
    announce_number(number)
    score =
      play_hand(edit sharp, shuffle(edit deck, player.rules.cards), you, edit input) else break
    purse = Purse.of(purse + score.won) else panic("nobody plays for that long")
    counted.add(score.bluffs)
    hands = number
    announce_standing(purse)
  }

  see_off(purse, hands, counted)
}

// In these questions, an edited argument has the value that the call left in it.
spec fn left_by_hands(at_first: Sharp) -> Sharp {
  if last play_hand(left, _, _, _) returned _ { left } else { at_first }
}

spec fn left_by_shuffles(at_first: Rng) -> Rng {
  if last shuffle(left, _) returned _ { left } else { at_first }
}

spec fn last_standing() -> Int {
  if last announce_standing(purse) returned _ { purse } else { 0 }
}

// Whether each player's count is the sum of their own bluffs, over the hands that were finished.
spec fn is_sum_of_hands(counted: Bluffs) -> Bool {
  every bluffer: Bluffer {
    counted.by(bluffer) == play_hand.calls.sum(call => {
      if call.result is some(some(score)) { score.bluffs.by(bluffer) } else { 0 }
    })
  }
}

fn shuffle(edit deck: Rng, size: DeckSize) -> Deal {
  claim result.first <= size and result.second <= size and result.tankard <= size

  var cards: List<Card> = List.filled_by(size, i => i + 1)
  deck.shuffle(edit cards)
  Deal { first: cards[0], second: cards[1], tankard: cards[2] }
}
