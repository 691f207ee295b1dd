// Plays one hand between you and the cardsharp.
import io
import random { Rng }
import ../bluffs { Bluffs }
import ../brim { Card, Clue, Deal, Ending, Move, Rules, Seat }
import ../chances { Roll, certain }
import ../strategy { Sight }
import ../talk { Voice }
import ../training { Player }
import ../tree { Next, TurnId, turns }
import ./narration {
  announce_clue, announce_hand, announce_move, announce_showdown, announce_winnings, say,
}
import ./prompt { ask }

part proofs/tells

// The cardsharp in person. It's never given a Deal, only a Sight.
pub type Sharp { player: read Player, dice: Rng, voice: Voice }

pub fn Sharp.new(player: Player, seed: i128) -> Sharp {
  Sharp { player, dice: random.stream(seed, 1), voice: Voice(random.stream(seed, 2)) }
}

// What a hand came to: the coins that you won, and the bluffs that it showed.
pub data Score { won: Int, bluffs: Bluffs }

// Returns none if you leave before the hand is over.
pub fn play_hand(edit sharp: Sharp, deal: Deal, you: Seat, edit input: io.Reader) -> Score? {
  // Everything that names or counts coins or cards is given the player's own rules.
  spec house = (old sharp).player.rules
  claim before announce_hand(given, _) { given == house }
  claim before announce_clue(given, _) { given == house }
  claim before ask(given, _, _, _) { given == house }
  claim before settle(given, _, _, _, _) { given == house }

  // The cardsharp is only asked at its own turn, and is only shown what it may see there.
  claim before Sharp.act(_, sight) {
    is_at(:turn(sight.turn))
      and turns[sight.turn].betting.seat != you
      and sight == Sight.of(house, deal, sight.turn)
  }

  // The move that's made is the one that you typed, or that it chose at that turn.
  claim before make_move(turn, move) {
    is_at(:turn(turn))
      and if turns[turn].betting.seat == you {
        last ask(_, betting, _, _) returned some(typed)
          and betting == turns[turn].betting
          and typed == move
      } else {
        last Sharp.act(_, sight) returned chosen and sight.turn == turn and chosen == move
      }
  }

  claim before settle(_, ending, dealt, seat, _) {
    is_at(:ends(ending)) and dealt == deal and seat == you
  }

  // Only its own turns, once each, and the settling change the cardsharp.
  claim before Sharp.act(actor, _) { identical(actor, left_by_turns(old sharp)) and is_move_due() }
  claim before settle(_, _, _, _, voice) {
    identical(voice, left_by_turns(old sharp).voice) and settle never called
  }

  claim if succeeds and result is some(score) {
    last settle(_, _, _, _, voice) returned settled
      and settled == score.won
      and identical(sharp, Sharp { ..left_by_turns(old sharp), voice })
  }

  // A bluff is counted against the player who made it, if the hand ended in a showdown.
  claim if succeeds and result is some(score) {
    score.bluffs.yours == Int(has_shown_bluff(house, deal, you))
      and score.bluffs.sharps == Int(has_shown_bluff(house, deal, you.other()))
  }

  // So the last word can't tell of a pour that was never shown.
  claim if succeeds and result is some(score) and score.bluffs != Bluffs {} {
    last settle(_, ending, _, _, _) returned _ and ending is :showdown(_)
  }

  // Only you can cut a hand short.
  claim if succeeds and result is none { last ask returned none }

  // All else that's printed is made from your own card, the betting and the round's clue.
  claim before announce_hand(_, pour) { pour == deal.card(you) }
  claim before ask(_, betting, pour, _) {
    pour == deal.card(you)
      and any turn in 0..turns.size { is_at(:turn(turn)) and betting == turns[turn].betting }
  }

  claim before announce_clue(_, clue) {
    any turn in 0..turns.size {
      is_at(:turn(turn)) and clue == house.clue(turns[turn].betting.round, deal.tankard)
    }
  }

  claim never uses Stdout except [announce_hand, announce_clue, ask, Sharp.act, settle]
  claim never uses Log

  rules = sharp.player.rules
  var turn = tree.opening, announced = Clue.hidden
  var has_bet = [false; 2]  // Whether each seat has bet or raised in the last round.
  announce_hand(rules, deal.card(you))
  loop {
    invariant is_at(:turn(turn))
    invariant has_bet[0] == has_made_last_bet(:first) and has_bet[1] == has_made_last_bet(:second)

    betting = turns[turn].betting
    clue = rules.clue(betting.round, deal.tankard)
    if clue != announced { announce_clue(rules, clue) }
    announced = clue

    move = if betting.seat == you {
      try ask(rules, betting, deal.card(you), edit input)
    } else {
      sharp.act(Sight.of(rules, deal, turn))
    }

    if bluffs.is_last_bet(betting, move) { has_bet[Int(betting.seat)] = true }
    match make_move(turn, move) {
      :turn(later) => turn = later
      :ends(ending) => {
        won = settle(rules, ending, deal, you, edit sharp.voice)
        return Score { won, bluffs: bluffs.shown(rules, ending, deal, you, has_bet) }
      }
      :illegal => never
    }
  }
}

fn make_move(turn: TurnId, move: Move) -> Next {
  proved require turns[turn].betting.allows(move)
  claim result is not :illegal

  proof tree.follows_the_rules(turn, move)
  turns[turn].next[Int(move)]
}

// Whether the moves that have been made in this hand lead here.
spec fn is_at(place: Next) -> Bool {
  if make_move called {
    last make_move returned next and next == place
  } else {
    place == :turn(tree.opening)
  }
}

spec fn has_made_last_bet(seat: Seat) -> Bool {
  any make_move(turn, move) returned _ {
    move is :raise and turns[turn].betting.round is :turned and turns[turn].betting.seat == seat
  }
}

spec fn has_shown_bluff(rules: Rules, deal: Deal, seat: Seat) -> Bool {
  last make_move returned :ends(:showdown(_))
    and has_made_last_bet(seat)
    and bluffs.is_weak(rules, deal, seat)
}

spec fn left_by_turns(at_first: Sharp) -> Sharp {
  if last Sharp.act(left, _) returned _ { left } else { at_first }
}

// Whether each move that's been asked for has been made.
spec fn is_move_due() -> Bool {
  Sharp.act.calls.size + ask.calls.size == make_move.calls.size
}

fn Sharp.act(edit self, sight: Sight) -> Move uses Console {
  claim result == strategy.choose(@player, sight, next_roll(old @dice))
  claim announce_move(move: result) called and announce_move.calls.size == 1
  claim before announce_move(given, _, _) { given == (old self).player.rules }
  claim before Voice.on_move(_, given, _, _, _) { given == (old self).player.rules }

  betting = turns[sight.turn].betting
  move = strategy.choose(@player, sight, @dice.below(certain))
  announce_move(@player.rules, betting, move)
  if @voice.on_move(@player.rules, betting, sight.clue, move) is some(line) { say(line) }
  move
}

// Announces the result, and returns what you win. A folded hand is never shown.
fn settle(rules: Rules, ending: Ending, deal: Deal, you: Seat, edit voice: Voice) -> Int
    uses Console {
  if ending is :showdown(_) { announce_showdown(deal, you) }
  won = ending.winnings(rules, deal, you)
  announce_winnings(won)
  match ending {
    :showdown(_) => say(voice.on_showdown(won < 0, deal.card(you.other()) > deal.tankard))
    :folded(quitter, _) => if quitter == you { say(voice.on_your_fold()) }
  }

  won
}
