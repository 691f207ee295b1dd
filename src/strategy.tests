import ./sample_players { trained }

// Returns the turn that these moves lead to.
fn turn_after(moves: [Move]) -> TurnId {
  var id = tree.opening
  for move in moves {
    :turn(later) = turns[id].next[Int(move)] else panic("the hand is over")
    id = later
  }

  id
}

test "a trained player bluffs with the worst card, and doesn't fold the best" {
  player = trained(200, threads: 2)

  // An 11 loses every showdown.
  checked_to = turn_after([Move.call; 5])
  bluffs = List.filled_by(10, i => {
    chances_at(player, Sight { turn: checked_to, clue: :shown(i + 1), card: 11 }).raise
  })

  expect bluffs.any(chance => chances.certain / 10 < chance < chances.certain)

  facing_bet = turn_after([:call, :call, :call, :call, :raise])
  best = chances_at(player, Sight { turn: facing_bet, clue: :shown(7), card: 6 })
  expect best.fold < chances.certain / 100
}
