// A bluff is a bet or a raise in the last round, with a weak pour.
import ./brim { Betting, Deal, Ending, Move, Rules, Seat }

pub fn is_last_bet(betting: Betting, move: Move) -> Bool {
  move is :raise and betting.round is :turned
}

// Whether this seat's pour beats fewer than half of the cards that the other player could hold.
pub fn is_weak(rules: Rules, deal: Deal, seat: Seat) -> Bool {
  claim if deal.card(seat) <= rules.cards and deal.tankard <= rules.cards {
    result == (2 * worse_pours(rules.cards, deal.card(seat), deal.tankard) < rules.cards - 2)
  }

  pour = deal.card(seat)
  var beaten = 0
  for rival in 1..=rules.cards {
    if rival == pour or rival == deal.tankard { continue }
    if brim.beats(pour, rival, deal.tankard) { beaten += 1 }
  }

  2 * beaten < rules.cards - 2
}

// A spill only beats the bigger spills. A pour that fits beats every spill, and the smaller pours.
spec fn worse_pours(cards: Int, pour: Int, tankard: Int) -> Int {
  if pour > tankard { cards - pour } else { (cards - tankard) + (pour - 1) }
}

// How often each player has bluffed.
pub data Bluffs { sharps: Int = 0, yours: Int = 0 }

pub fn Bluffs.add(edit self, more: Bluffs) {
  proved require every bluffer: Bluffer { 0 <= @by(bluffer) + more.by(bluffer) <= Int.max_value() }

  @sharps += more.sharps
  @yours += more.yours
}

// These let a claim say one thing of both counts.
pub type Bluffer = sharp | you

pub spec fn Bluffs.by(self, bluffer: Bluffer) -> Int {
  if bluffer is :sharp { @sharps } else { @yours }
}

// Counts a finished hand's bluffs, given which seats bet or raised in its last round. Neither can
// do that twice. A folded hand has none, as counting them would tell of pours that were never
// shown.
pub fn shown(rules: Rules, ending: Ending, deal: Deal, you: Seat, has_bet: [Bool; 2]) -> Bluffs {
  if ending is :folded(_, _) { return Bluffs {} }
  Bluffs {
    sharps: Int(has_bet[Int(you.other())] and is_weak(rules, deal, you.other())),
    yours: Int(has_bet[Int(you)] and is_weak(rules, deal, you)),
  }
}
