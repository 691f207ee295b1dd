// The average strategy, which is what the cardsharp plays by.
import ./brim { Card, Clue, Deal, Move }
import ./chances { Chances }
import ./spots
import ./training { Player }
import ./tree { TurnId, turns }

// All that the player who is to move knows: the moves so far, the clue and their own card.
pub data Sight { turn: TurnId, clue: Clue, card: Card }

pub fn Sight.of(deal: Deal, turn: TurnId) -> Sight {
  betting = turns[turn].betting
  Sight { turn, clue: betting.round.clue(deal.tankard), card: deal.card(betting.seat) }
}

pub fn chances_at(player: Player, sight: Sight) -> Chances {
  claim every move: Move {
    turns[sight.turn].betting.allows(move) or result.of(move) == 0
  }

  plays = player.lessons[sight.turn][spots.slot(sight.clue)].plays[sight.card]
  chances.in_proportion(plays, turns[sight.turn].betting)
}
