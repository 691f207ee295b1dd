import ./sample_rules { dearest, snug }

fn after_moves(moves: [Move]) -> Outcome {
  var outcome = Outcome.goes_on(Betting.new())
  for move in moves {
    :goes_on(betting) = outcome else panic("the hand is over")
    outcome = betting.after(move)
  }

  outcome
}

fn betting_after(moves: [Move]) -> Betting {
  :goes_on(betting) = after_moves(moves) else panic("the hand is over")
  betting
}

test "the bigger pour wins unless it spills, and the smaller spill wins" {
  expect beats(5, 3, 6) and not beats(3, 5, 6)
  expect beats(1, 7, 6) and not beats(7, 1, 6)
  expect beats(7, 11, 6) and not beats(11, 7, 6)
}

test "the clues are those in the rules" {
  expect default_rules.clue(:blind, each(1..=11)) == :hidden
  expect default_rules.clue(:knocked, each(1..=4)) == :knock(:small)
  expect default_rules.clue(:knocked, each(5..=7)) == :knock(:middling)
  expect default_rules.clue(:knocked, each(8..=11)) == :knock(:large)
  expect default_rules.clue(:turned, 9) == :shown(9)
}

test "a round allows one bet and one raise, and only a bet can be folded to" {
  expect Move.all.filter(move => betting_after([]).allows(move)) == [:call, :raise]
  expect Move.all.all(move => betting_after([:call, :raise]).allows(move))
  expect Move.all.filter(move => betting_after([:raise, :raise]).allows(move)) == [:fold, :call]
}

test "the first seat opens every round" {
  betting = betting_after([:call, :raise, :call])
  expect betting.round == :knocked and betting.seat == :first
  expect betting.pot(default_rules) == 4 and betting.owed(default_rules) == 0
}

fn ending_after(moves: [Move]) -> Ending {
  :ends(ending) = after_moves(moves) else panic("the hand goes on")
  ending
}

expect "{snug.as_options()}" == "--cards 8 --ante 3 --bets 5,1,20 --knock 2,6"

test "a house has its own knock" {
  expect snug.clue(:knocked, each(1..=2)) == :knock(:small)
  expect snug.clue(:knocked, each(3..=6)) == :knock(:middling)
  expect snug.clue(:knocked, each(7..=8)) == :knock(:large)
}

test "a player who folds loses only what they have put in" {
  early = ending_after([:raise, :fold])
  expect early is :folded(:second, _) and early.stake(default_rules) == 1 and early.stake(snug) == 3
  late = ending_after([:raise, :call, :raise, :raise, :fold])
  expect late is :folded(:first, _) and late.stake(default_rules) == 4 and late.stake(snug) == 9
}

test "showdowns range from the antes to the largest stake" {
  least = ending_after([Move.call; 6])
  expect least is :showdown(_) and least.stake(default_rules) == 1 and least.stake(snug) == 3
  most = ending_after([:raise, :raise, :call, :raise, :raise, :call, :raise, :raise, :call])
  expect most is :showdown(_) and most.stake(default_rules) == 15 and most.stake(snug) == 55
  expect max_default_stake == 15
  expect most.stake(dearest) == max_stake
}

test "the winner takes the loser's stake" {
  deal = Deal { first: 5, second: 9, tankard: 6 }
  expect Ending.showdown([0, 1, 1]).winnings(default_rules, deal, :first) == 7
  expect Ending.folded(:first, [2, 0, 0]).winnings(default_rules, deal, :first) == -3
}
