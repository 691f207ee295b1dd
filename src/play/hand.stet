// Plays one hand between you and the cardsharp.
import io
import random { Rng }
import ../bluffs { Bluffs }
import ../brim { Betting, Card, Clue, Deal, Ending, Move, Rules, Seat }
import ../chances { Roll, certain }
import ../strategy { Sight }
import ../talk { Voice }
import ../training { Player }
import ../tree { Next, TurnId, turns }
import ./narration {
  announce_clue, announce_hand, announce_move, announce_showdown, announce_winnings, say,
}
import ./prompt { ask }

part proofs/hand, proofs/tells

// The cardsharp in person. It's never given a Deal, only a Sight.
pub type Sharp { player: read Player, dice: Rng, voice: Voice }

pub fn Sharp.new(player: Player, seed: i128) -> Sharp {
  Sharp { player, dice: random.stream(seed, 1), voice: Voice(random.stream(seed, 2)) }
}

fn Sharp.act(edit self, sight: Sight) -> Move uses Console {
  claim result == strategy.choose(@player, sight, next_roll(old @dice))
  claim announce_move(move: result) called and announce_move.calls.size == 1
  claim before announce_move(given, _, _) { given == (old self).player.rules }
  claim before Voice.on_move(_, given, _, _, _) { given == (old self).player.rules }

  betting = turns[sight.turn].betting
  move = strategy.choose(@player, sight, @dice.below(certain))
  announce_move(@player.rules, betting, move)
  if @voice.on_move(@player.rules, betting, sight.clue, move) is some(line) { say(line) }
  move
}

// What a hand came to: the coins that you won, and the bluffs that it showed.
pub data Score { won: Int, bluffs: Bluffs }

// Returns none if you leave before the hand is over. The terms that its claims use are defined in
// proofs/hand.stet.
pub fn play_hand(edit sharp: Sharp, deal: Deal, you: Seat, edit input: io.Reader) -> Score? {
  spec house = (old sharp).player.rules

  // The moves that are made are the ones that were chosen, and only you can cut a hand short.
  claim before make_move(turn, move) { is_at(:turn(turn)) and was_chosen(move, turn, you) }
  claim before settle(rules, ending, dealt, seat, _) {
    rules == house and is_at(:ends(ending)) and dealt == deal and seat == you
  }

  claim if succeeds and result is none { last ask returned none }

  // The cardsharp sees only what it may, and only its own turns and the settling change it.
  claim before Sharp.act(_, sight) { is_sharps_sight(sight, house, deal, you) }
  claim before Sharp.act(actor, _) { identical(actor, left_by_turns(old sharp)) and is_move_due() }
  claim before settle(_, _, _, _, voice) { is_unsettled(voice, old sharp) }
  claim if succeeds and result is some(score) { is_as_settled(score, sharp, old sharp) }

  // Only bluffs that were shown are counted, so the last word can't tell of a hidden pour.
  claim if succeeds and result is some(score) { are_shown_bluffs(score.bluffs, house, deal, you) }
  claim if succeeds and result is some(score) and score.bluffs != Bluffs {} { was_showdown() }

  // All else that's printed is made from the rules, your own card, the betting and the clue.
  claim before announce_hand(rules, pour) { rules == house and pour == deal.card(you) }
  claim before announce_clue(rules, clue) { rules == house and is_clue_now(clue, house, deal) }
  claim before ask(rules, betting, pour, _) {
    rules == house and is_betting_now(betting) and pour == deal.card(you)
  }

  claim never uses Stdout except [announce_hand, announce_clue, ask, Sharp.act, settle]
  claim never uses Log

  rules = sharp.player.rules
  var turn = tree.opening, announced = Clue.hidden
  var has_bet = [false; 2]  // Whether each seat has bet or raised in the last round.
  announce_hand(rules, deal.card(you))
  loop {
    invariant is_at(:turn(turn))
    invariant has_bet[0] == has_made_last_bet(:first) and has_bet[1] == has_made_last_bet(:second)

    betting = turns[turn].betting
    clue = rules.clue(betting.round, deal.tankard)
    if clue != announced { announce_clue(rules, clue) }
    announced = clue

    move = if betting.seat == you {
      try ask(rules, betting, deal.card(you), edit input)
    } else {
      sharp.act(Sight.of(rules, deal, turn))
    }

    if bluffs.is_last_bet(betting, move) { has_bet[Int(betting.seat)] = true }
    match make_move(turn, move) {
      :turn(later) => turn = later
      :ends(ending) => {
        won = settle(rules, ending, deal, you, edit sharp.voice)
        return Score { won, bluffs: bluffs.shown(rules, ending, deal, you, has_bet) }
      }
      :illegal => never
    }
  }
}

fn make_move(turn: TurnId, move: Move) -> Next {
  proved require turns[turn].betting.allows(move)
  claim result is not :illegal

  proof tree.follows_the_rules(turn, move)
  turns[turn].next[Int(move)]
}

// Announces the result, and returns what you win. A folded hand is never shown.
fn settle(rules: Rules, ending: Ending, deal: Deal, you: Seat, edit voice: Voice) -> Int
    uses Console {
  if ending is :showdown(_) { announce_showdown(deal, you) }
  won = ending.winnings(rules, deal, you)
  announce_winnings(won)
  match ending {
    :showdown(_) => say(voice.on_showdown(won < 0, deal.card(you.other()) > deal.tankard))
    :folded(quitter, _) => if quitter == you { say(voice.on_your_fold()) }
  }

  won
}
