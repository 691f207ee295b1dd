// A bluff is a bet or a raise in the last round, with a weak pour.
import ./brim { Betting, Deal, Move, Rules, Seat }

pub fn is_last_bet(betting: Betting, move: Move) -> Bool {
  move is :raise and betting.round is :turned
}

// Whether this seat's pour beats fewer than half of the cards that the other player could hold.
pub fn is_weak(rules: Rules, deal: Deal, seat: Seat) -> Bool {
  pour = deal.card(seat)
  var beaten = 0
  for rival in 1..=rules.cards {
    if rival == pour or rival == deal.tankard { continue }
    if brim.beats(pour, rival, deal.tankard) { beaten += 1 }
  }

  2 * beaten < rules.cards - 2
}
