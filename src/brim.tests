fn after_moves(moves: [Move]) -> Outcome {
  var outcome = Outcome.goes_on(Betting.new())
  for move in moves {
    :goes_on(betting) = outcome else panic("the hand is over")
    outcome = betting.after(move)
  }

  outcome
}

fn betting_after(moves: [Move]) -> Betting {
  :goes_on(betting) = after_moves(moves) else panic("the hand is over")
  betting
}

test "the bigger pour wins unless it spills, and the smaller spill wins" {
  expect beats(5, 3, 6) and not beats(3, 5, 6)
  expect beats(1, 7, 6) and not beats(7, 1, 6)
  expect beats(7, 11, 6) and not beats(11, 7, 6)
}

test "the clues are those in the rules" {
  expect Round.blind.clue(each(1..=11)) == :hidden
  expect Round.knocked.clue(each(1..=4)) == :knock(:small)
  expect Round.knocked.clue(each(5..=7)) == :knock(:middling)
  expect Round.knocked.clue(each(8..=11)) == :knock(:large)
  expect Round.turned.clue(9) == :shown(9)
}

test "a round allows one bet and one raise, and only a bet can be folded to" {
  expect Move.all.filter(move => betting_after([]).allows(move)) == [:call, :raise]
  expect Move.all.all(move => betting_after([:call, :raise]).allows(move))
  expect Move.all.filter(move => betting_after([:raise, :raise]).allows(move)) == [:fold, :call]
}

test "the first seat opens every round" {
  betting = betting_after([:call, :raise, :call])
  expect betting.round == :knocked and betting.seat == :first
  expect betting.pot() == 4 and betting.owed() == 0
}

test "a player who folds loses only what they have put in" {
  expect after_moves([:raise, :fold]) == :ends(:folded(:second, 1))
  expect after_moves([:raise, :call, :raise, :raise, :fold]) == :ends(:folded(:first, 4))
}

test "showdowns range from the antes to the largest stake" {
  expect after_moves([Move.call; 6]) == :ends(:showdown(1))
  expect after_moves([:raise, :raise, :call, :raise, :raise, :call, :raise, :raise, :call])
    == :ends(:showdown(max_standard_stake))
}

test "the winner takes the loser's stake" {
  deal = Deal { first: 5, second: 9, tankard: 6 }
  expect Ending.showdown(7).winnings(deal, :first) == 7
  expect Ending.folded(:first, 3).winnings(deal, :first) == -3
}
