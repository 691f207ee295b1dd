// Works out how the game goes when the cardsharp plays itself, over every deal and every way to
// play it.
import ./bluffs
import ./brim { Deal, Move }
import ./chances { certain }
import ./exploit
import ./strategy { Sight }
import ./training { Player }
import ./tree { turn_count, turns }

pub fn report(player: Player) -> Text {
  totals = play_itself(player)
  deals = F64(player.rules.deal_count())
  """
    Rules: {player.rules.as_options()}
    Iterations: {player.iterations.with_commas()}
    A perfect opponent wins: {coins_a_hand(exploit.perfect_winnings(player))}
    The first seat wins: {coins_a_hand(totals.first_seat_wins / deals)}
    Showdowns: {percent(totals.showdowns, deals)}
    Bluffs: {percent(totals.bluffs, totals.last_bets)}
    """
}

pub fn coins_a_hand(coins: F64) -> Text {
  text = coins.to_fixed(5)
  if text == "-0.00000" { "0.00000" } else { text }
}

fn percent(part: F64, whole: F64) -> Text {
  if whole == 0.0 { "0.0%" } else { "{(100.0 * part / whole).to_fixed(1)}%" }
}

// Sums over the deals, in which each way to play one is weighted by its chance. `last_bets` counts
// the last round's bets and raises, of which some are `bluffs`.
data Totals {
  first_seat_wins: F64 = 0.0,
  showdowns: F64 = 0.0,
  last_bets: F64 = 0.0,
  bluffs: F64 = 0.0,
}

fn play_itself(player: Player) -> Totals {
  cards = player.rules.cards
  var totals = Totals {}
  for first in 1..=cards {
    for second in 1..=cards {
      for tankard in 1..=cards {
        if first == second or first == tankard or second == tankard { continue }
        totals.add_deal(player, Deal { first, second, tankard })
      }
    }
  }

  totals
}

fn Totals.add_deal(edit self, player: Player, deal: Deal) {
  rules = player.rules
  var reach = [0.0; turn_count]  // The chance that the hand comes to each turn.
  reach[tree.opening] = 1.0
  for id, turn in turns {
    odds = strategy.chances_at(player, Sight.of(rules, deal, id))
    for m, move in Move.all {
      chance = reach[id] * F64(odds.of(move)) / F64(certain)
      if bluffs.is_last_bet(turn.betting, move) {
        @last_bets += chance
        if bluffs.is_weak(rules, deal, turn.betting.seat) { @bluffs += chance }
      }

      match turn.next[m] {
        :turn(later) => reach[later] = chance
        :ends(ending) => {
          @first_seat_wins += chance * F64(ending.winnings(rules, deal, :first))
          if ending is :showdown(_) { @showdowns += chance }
        }
        :illegal => {}
      }
    }
  }
}
