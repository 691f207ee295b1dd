// The terms that the claims about a hand use. Each asks about the calls that `play_hand` has made
// so far, in which an edited argument has the value that the call left in it.
part of hand

// The moves that have been made lead here.
spec fn is_at(place: Next) -> Bool {
  if make_move called {
    last make_move returned next and next == place
  } else {
    place == :turn(tree.opening)
  }
}

spec fn is_betting_now(betting: Betting) -> Bool {
  any turn in 0..turns.size { is_at(:turn(turn)) and betting == turns[turn].betting }
}

spec fn is_clue_now(clue: Clue, rules: Rules, deal: Deal) -> Bool {
  any turn in 0..turns.size {
    is_at(:turn(turn)) and clue == rules.clue(turns[turn].betting.round, deal.tankard)
  }
}

// It's the cardsharp's turn, and this is what it may see there.
spec fn is_sharps_sight(sight: Sight, rules: Rules, deal: Deal, you: Seat) -> Bool {
  is_at(:turn(sight.turn))
    and turns[sight.turn].betting.seat != you
    and sight == Sight.of(rules, deal, sight.turn)
}

// The move is the one that you typed at that turn, or that the cardsharp chose there.
spec fn was_chosen(move: Move, turn: TurnId, you: Seat) -> Bool {
  if turns[turn].betting.seat == you {
    last ask(_, betting, _, _) returned some(typed)
      and betting == turns[turn].betting
      and typed == move
  } else {
    last Sharp.act(_, sight) returned chosen and sight.turn == turn and chosen == move
  }
}

// Each move that's been asked for has been made.
spec fn is_move_due() -> Bool {
  Sharp.act.calls.size + ask.calls.size == make_move.calls.size
}

spec fn left_by_turns(at_first: Sharp) -> Sharp {
  if last Sharp.act(left, _) returned _ { left } else { at_first }
}

// The hand hasn't been settled yet, and the voice is as the cardsharp's turns left it.
spec fn is_unsettled(voice: Voice, at_first: Sharp) -> Bool {
  identical(voice, left_by_turns(at_first).voice) and settle never called
}

// You win what the hand was settled for, and the cardsharp is as its turns and the settling left
// it.
spec fn is_as_settled(score: Score, sharp: Sharp, at_first: Sharp) -> Bool {
  last settle(_, _, _, _, voice) returned settled
    and settled == score.won
    and identical(sharp, Sharp { ..left_by_turns(at_first), voice })
}

spec fn was_showdown() -> Bool {
  last settle(_, ending, _, _, _) returned _ and ending is :showdown(_)
}

// Each bluff is counted against the player who made it, if the hand ended in a showdown.
spec fn are_shown_bluffs(counted: Bluffs, rules: Rules, deal: Deal, you: Seat) -> Bool {
  counted.yours == Int(has_shown_bluff(rules, deal, you))
    and counted.sharps == Int(has_shown_bluff(rules, deal, you.other()))
}

spec fn has_shown_bluff(rules: Rules, deal: Deal, seat: Seat) -> Bool {
  last make_move returned :ends(:showdown(_))
    and has_made_last_bet(seat)
    and bluffs.is_weak(rules, deal, seat)
}

spec fn has_made_last_bet(seat: Seat) -> Bool {
  any make_move(turn, move) returned _ {
    move is :raise and turns[turn].betting.round is :turned and turns[turn].betting.seat == seat
  }
}
