// The average strategy, which is what the cardsharp plays by.
must only panic explicitly

import ./brim { Card, Clue, Deal, Move, Rules }
import ./chances { Chances, Roll }
import ./spots
import ./training { Player }
import ./tree { TurnId, turns }

// All that the player who is to move knows: the moves so far, the clue and their own card.
pub data Sight { turn: TurnId, clue: Clue, card: Card }

pub fn Sight.of(rules: Rules, deal: Deal, turn: TurnId) -> Sight {
  betting = turns[turn].betting
  Sight { turn, clue: rules.clue(betting.round, deal.tankard), card: deal.card(betting.seat) }
}

pub fn chances_at(player: Player, sight: Sight) -> Chances {
  claim every move: Move {
    turns[sight.turn].betting.allows(move) or result.of(move) == 0
  }

  plays = player.lessons[sight.turn][spots.slot(sight.clue)].plays[sight.card]
  chances.in_proportion(plays, turns[sight.turn].betting)
}

pub fn choose(player: Player, sight: Sight, roll: Roll) -> Move {
  claim turns[sight.turn].betting.allows(result)
  claim chances_at(player, sight).of(result) > 0

  chances_at(player, sight).pick(roll)
}

// The cardsharp never peeks. Change the other player's card, and the tankard too as far as the clue
// allows, and it sees the same and makes the same move.
pub proof fn never_peeks(player: Player, a: Deal, b: Deal, turn: TurnId, roll: Roll) {
  spec betting = turns[turn].betting
  spec rules = player.rules

  require if betting.seat is :first { a.first == b.first } else { a.second == b.second }
  require match betting.round {
    :blind => true
    :knocked => (a.tankard <= rules.knock.small) == (b.tankard <= rules.knock.small)
      and (a.tankard > rules.knock.middling) == (b.tankard > rules.knock.middling)
    :turned => a.tankard == b.tankard
  }

  claim Sight.of(rules, a, turn) == Sight.of(rules, b, turn)
  claim choose(player, Sight.of(rules, a, turn), roll)
    == choose(player, Sight.of(rules, b, turn), roll)
}
