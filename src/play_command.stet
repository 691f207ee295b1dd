// The play command: deals hands between a person and the cardsharp until the person leaves.
import io
import random { Rng }
import ./bluffs { Bluffer, Bluffs }
import ./brim { Card, Deal, DeckSize, Seat }
import ./play/hand { Sharp, play_hand }
import ./play/narration { Purse, announce_number, announce_standing, greet, see_off }
import ./training { Player }

part proofs/play_command

// The terms that its claims use are defined in proofs/play_command.stet.
pub fn run(player: Player, seed: i128) {
  claim before play_hand(_, _, seat, _) { is_next_seat(seat) }

  // No card can sway the cardsharp or the deck between hands.
  claim before play_hand(sharp, deal, _, _) { is_as_left(sharp, player, seed) and is_fresh(deal) }
  claim before shuffle(deck, size) { is_deck_as_left(deck, seed) and size == player.rules.cards }

  // Outside the hands, it only prints these lines, each in its turn.
  claim never uses Stdout except [greet, announce_number, play_hand, announce_standing, see_off]
  claim never uses Log
  claim before greet() { greet never called }
  claim before announce_number(number) { is_number_due(number) }
  claim before play_hand(_, _, _, _) { is_hand_due() }
  claim before announce_standing(purse) { is_standing_due(purse) }
  claim before see_off(purse, hands, total) {
    is_farewell_due(purse, hands) and is_sum_of_hands(total)
  }

  claim if succeeds { see_off called }

  // The deck has its own generator, so that a seed deals the same cards however they're played.
  var deck = random.stream(seed, 0), sharp = Sharp(player, seed)
  var input = io.stdin(), hands = 0, purse: Purse = 0, counted = Bluffs {}
  greet()
  loop {
    invariant is_as_left(sharp, player, seed) and is_between_hands(hands, purse, counted)

    you: Seat = if hands % 2 == 0 { :first } else { :second }
    number = hands.checked_add(1) else panic("nobody plays for that long")
    announce_number(number)
    score =
      play_hand(edit sharp, shuffle(edit deck, player.rules.cards), you, edit input) else break
    purse = Purse.of(purse + score.won) else panic("nobody plays for that long")
    counted.add(score.bluffs)
    hands = number
    announce_standing(purse)
  }

  see_off(purse, hands, counted)
}

fn shuffle(edit deck: Rng, size: DeckSize) -> Deal {
  claim result.first <= size and result.second <= size and result.tankard <= size

  var cards: List<Card> = List.filled_by(size, i => i + 1)
  deck.shuffle(edit cards)
  Deal { first: cards[0], second: cards[1], tankard: cards[2] }
}
