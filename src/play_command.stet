// The play command: deals hands between a person and the cardsharp until the person leaves.
import io
import random { Rng }
import ./bluffs { Bluffs }
import ./brim { Betting, Card, Clue, Deal, DeckSize, Ending, Knock, Move, Rules, Seat, coins }
import ./chances { Roll, certain }
import ./play/narration {
  Purse, announce_clue, announce_hand, announce_move, announce_number, announce_showdown,
  announce_standing, announce_winnings, greet, say, see_off,
}
import ./play/prompt { ask }
import ./strategy { Sight }
import ./talk { Voice }
import ./training { Player }
import ./tree { Next, TurnId, turns }

part proofs/play_command

// The cardsharp in person. It's never given a Deal, only a Sight.
type Sharp { player: read Player, dice: Rng, voice: Voice }

fn Sharp.new(player: Player, seed: i128) -> Sharp {
  Sharp { player, dice: random.stream(seed, 1), voice: Voice(random.stream(seed, 2)) }
}

pub fn run(player: Player, seed: i128) {
  // You speak first in the first hand, and never have the same seat twice running.
  claim before play_hand(_, _, seat, _) {
    if play_hand called {
      last play_hand(_, _, previous, _) returned _ and seat != previous
    } else {
      seat is :first
    }
  }

  // Each hand finds the cardsharp and the deck as the last one left them, so no card can sway
  // either in between.
  claim before play_hand(sharp, deal, _, _) {
    identical(sharp, left_by_hands(Sharp(player, seed)))
      and shuffle.calls.size == play_hand.calls.size + 1
      and last shuffle returned dealt
      and dealt == deal
  }

  claim before shuffle(deck, size) {
    identical(deck, left_by_shuffles(random.stream(seed, 0))) and size == player.rules.cards
  }

  // Outside the hands, it only prints these lines, each in its turn, and they're made from the
  // count of hands and what each one came to.
  claim never uses Stdout except [greet, announce_number, play_hand, announce_standing, see_off]
  claim never uses Log
  claim before greet() { greet never called }
  claim before announce_number(number) {
    greet called
      and number == play_hand.calls.size + 1
      and number == announce_number.calls.size + 1
      and number == announce_standing.calls.size + 1
  }

  claim before play_hand(_, _, _, _) { announce_number.calls.size == play_hand.calls.size + 1 }

  claim before announce_standing(purse) {
    play_hand.calls.size == announce_standing.calls.size + 1
      and last play_hand returned some(score)
      and purse == last_standing() + score.won
  }

  claim before see_off(purse, hands, _) {
    last play_hand returned none
      and see_off never called
      and purse == last_standing()
      and hands == announce_standing.calls.size
  }

  // Each player's count of bluffs is the sum of their own, over the hands that were finished.
  claim before see_off(_, _, total) {
    total.sharps == sharps_bluffs() and total.yours == your_bluffs()
  }

  claim if succeeds { see_off called }

  // The deck has its own generator, so that a seed deals the same cards however they're played.
  var deck = random.stream(seed, 0), sharp = Sharp(player, seed)
  var input = io.stdin(), hands = 0, purse: Purse = 0, counted = Bluffs {}
  greet()
  loop {
    invariant identical(sharp, left_by_hands(Sharp(player, seed)))
    invariant greet called and see_off never called and purse == last_standing()
    invariant counted.sharps == sharps_bluffs() and 0 <= counted.sharps <= hands
    invariant counted.yours == your_bluffs() and 0 <= counted.yours <= hands
    invariant hands == shuffle.calls.size == play_hand.calls.size
    invariant hands == announce_number.calls.size == announce_standing.calls.size
    invariant if hands == 0 {
      play_hand never called
    } else {
      last play_hand(_, _, previous, _) returned _ and (previous is :first) == (hands % 2 == 1)
    }

    you: Seat = if hands % 2 == 0 { :first } else { :second }
    number = hands.checked_add(1) else panic("nobody plays for that long")
    announce_number(number)
    score =
      play_hand(edit sharp, shuffle(edit deck, player.rules.cards), you, edit input) else break
    purse = Purse.of(purse + score.won) else panic("nobody plays for that long")
    counted.sharps += score.bluffs.sharps
    counted.yours += score.bluffs.yours
    hands = number
    announce_standing(purse)
  }

  see_off(purse, hands, counted)
}

// In these questions, an edited argument has the value that the call left in it.
spec fn left_by_hands(at_first: Sharp) -> Sharp {
  if last play_hand(left, _, _, _) returned _ { left } else { at_first }
}

spec fn left_by_shuffles(at_first: Rng) -> Rng {
  if last shuffle(left, _) returned _ { left } else { at_first }
}

spec fn last_standing() -> Int {
  if last announce_standing(purse) returned _ { purse } else { 0 }
}

spec fn sharps_bluffs() -> Int {
  play_hand.calls.sum(call => if call.result is some(some(score)) {
    score.bluffs.sharps
  } else {
    0
  })
}

spec fn your_bluffs() -> Int {
  play_hand.calls.sum(call => if call.result is some(some(score)) { score.bluffs.yours } else { 0 })
}

fn shuffle(edit deck: Rng, size: DeckSize) -> Deal {
  claim result.first <= size and result.second <= size and result.tankard <= size

  var cards: List<Card> = List.filled_by(size, i => i + 1)
  deck.shuffle(edit cards)
  Deal { first: cards[0], second: cards[1], tankard: cards[2] }
}

// What a hand came to: the coins that you won, and the bluffs that it showed.
data Score { won: Int, bluffs: Bluffs }

// Returns none if you leave before the hand is over.
fn play_hand(edit sharp: Sharp, deal: Deal, you: Seat, edit input: io.Reader) -> Score? {
  // Everything that names or counts coins or cards is given the player's own rules.
  spec house = (old sharp).player.rules
  claim before announce_hand(given, _) { given == house }
  claim before announce_clue(given, _) { given == house }
  claim before ask(given, _, _, _) { given == house }
  claim before settle(given, _, _, _, _) { given == house }

  // The cardsharp is only asked at its own turn, and is only shown what it may see there.
  claim before Sharp.act(_, sight) {
    is_at(:turn(sight.turn))
      and turns[sight.turn].betting.seat != you
      and sight == Sight.of(house, deal, sight.turn)
  }

  // The move that's made is the one that you typed, or that it chose at that turn.
  claim before make_move(turn, move) {
    is_at(:turn(turn))
      and if turns[turn].betting.seat == you {
        last ask(_, betting, _, _) returned some(typed)
          and betting == turns[turn].betting
          and typed == move
      } else {
        last Sharp.act(_, sight) returned chosen and sight.turn == turn and chosen == move
      }
  }

  claim before settle(_, ending, dealt, seat, _) {
    is_at(:ends(ending)) and dealt == deal and seat == you
  }

  // Only its own turns, once each, and the settling change the cardsharp.
  claim before Sharp.act(actor, _) { identical(actor, left_by_turns(old sharp)) and is_move_due() }
  claim before settle(_, _, _, _, voice) {
    identical(voice, left_by_turns(old sharp).voice) and settle never called
  }

  claim if succeeds and result is some(score) {
    last settle(_, _, _, _, voice) returned settled
      and settled == score.won
      and identical(sharp, Sharp { ..left_by_turns(old sharp), voice })
  }

  // A bluff is counted against the player who made it, if the hand ended in a showdown.
  claim if succeeds and result is some(score) {
    score.bluffs.yours == Int(has_shown_bluff(house, deal, you))
      and score.bluffs.sharps == Int(has_shown_bluff(house, deal, you.other()))
  }

  // So the last word can't tell of a pour that was never shown.
  claim if succeeds and result is some(score) and score.bluffs != Bluffs {} {
    last settle(_, ending, _, _, _) returned _ and ending is :showdown(_)
  }

  // Only you can cut a hand short.
  claim if succeeds and result is none { last ask returned none }

  // All else that's printed is made from your own card, the betting and the round's clue.
  claim before announce_hand(_, pour) { pour == deal.card(you) }
  claim before ask(_, betting, pour, _) {
    pour == deal.card(you)
      and any turn in 0..turns.size { is_at(:turn(turn)) and betting == turns[turn].betting }
  }

  claim before announce_clue(_, clue) {
    any turn in 0..turns.size {
      is_at(:turn(turn)) and clue == house.clue(turns[turn].betting.round, deal.tankard)
    }
  }

  claim never uses Stdout except [announce_hand, announce_clue, ask, Sharp.act, settle]
  claim never uses Log

  rules = sharp.player.rules
  var turn = tree.opening, announced = Clue.hidden
  var has_bet = [false; 2]  // Whether each seat has bet or raised in the last round.
  announce_hand(rules, deal.card(you))
  loop {
    invariant is_at(:turn(turn))
    invariant has_bet[0] == has_made_last_bet(:first) and has_bet[1] == has_made_last_bet(:second)

    betting = turns[turn].betting
    clue = rules.clue(betting.round, deal.tankard)
    if clue != announced { announce_clue(rules, clue) }
    announced = clue

    move = if betting.seat == you {
      try ask(rules, betting, deal.card(you), edit input)
    } else {
      sharp.act(Sight.of(rules, deal, turn))
    }

    if bluffs.is_last_bet(betting, move) { has_bet[Int(betting.seat)] = true }
    match make_move(turn, move) {
      :turn(later) => turn = later
      :ends(ending) => {
        won = settle(rules, ending, deal, you, edit sharp.voice)
        return Score { won, bluffs: bluffs.shown(rules, ending, deal, you, has_bet) }
      }
      :illegal => never
    }
  }
}

fn make_move(turn: TurnId, move: Move) -> Next {
  proved require turns[turn].betting.allows(move)
  claim result is not :illegal

  proof tree.follows_the_rules(turn, move)
  turns[turn].next[Int(move)]
}

// Whether the moves that have been made in this hand lead here.
spec fn is_at(place: Next) -> Bool {
  if make_move called {
    last make_move returned next and next == place
  } else {
    place == :turn(tree.opening)
  }
}

spec fn has_made_last_bet(seat: Seat) -> Bool {
  any make_move(turn, move) returned _ {
    move is :raise and turns[turn].betting.round is :turned and turns[turn].betting.seat == seat
  }
}

spec fn has_shown_bluff(rules: Rules, deal: Deal, seat: Seat) -> Bool {
  last make_move returned :ends(:showdown(_))
    and has_made_last_bet(seat)
    and bluffs.is_weak(rules, deal, seat)
}

spec fn left_by_turns(at_first: Sharp) -> Sharp {
  if last Sharp.act(left, _) returned _ { left } else { at_first }
}

// Whether each move that's been asked for has been made.
spec fn is_move_due() -> Bool {
  Sharp.act.calls.size + ask.calls.size == make_move.calls.size
}

fn Sharp.act(edit self, sight: Sight) -> Move uses Console {
  claim result == strategy.choose(@player, sight, next_roll(old @dice))
  claim announce_move(move: result) called and announce_move.calls.size == 1
  claim before announce_move(given, _, _) { given == (old self).player.rules }
  claim before Voice.on_move(_, given, _, _, _) { given == (old self).player.rules }

  betting = turns[sight.turn].betting
  move = strategy.choose(@player, sight, @dice.below(certain))
  announce_move(@player.rules, betting, move)
  if @voice.on_move(@player.rules, betting, sight.clue, move) is some(line) { say(line) }
  move
}

// Announces the result, and returns what you win. A folded hand is never shown.
fn settle(rules: Rules, ending: Ending, deal: Deal, you: Seat, edit voice: Voice) -> Int
    uses Console {
  if ending is :showdown(_) { announce_showdown(deal, you) }
  won = ending.winnings(rules, deal, you)
  announce_winnings(won)
  match ending {
    :showdown(_) => say(voice.on_showdown(won < 0, deal.card(you.other()) > deal.tankard))
    :folded(quitter, _) => if quitter == you { say(voice.on_your_fold()) }
  }

  won
}
