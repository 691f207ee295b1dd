fn facing_bets(count: Int) -> Betting {
  var betting = Betting.new()
  for _ in 0..count {
    :goes_on(later) = betting.after(:raise) else panic("a raise never ends the hand")
    betting = later
  }

  betting
}

test "chances follow the weights" {
  expect in_proportion([1, 2, 1], facing_bets(1))
    == Chances { fold: 16_384, call: 32_768, raise: 16_384 }
  expect in_proportion([0, 0, 9], facing_bets(1)) == Chances { fold: 0, call: 0, raise: certain }
}

test "equal weights share evenly, whether they're zero or the largest" {
  weight: Weight = each(0, 1, max_weight)
  expect in_proportion([weight; 3], facing_bets(1))
    == Chances { fold: 21_845, call: 21_845, raise: 21_846 }
}

test "an illegal move's weight counts for nothing" {
  expect in_proportion([9, 0, 0], facing_bets(0))
    == Chances { fold: 0, call: 32_768, raise: 32_768 }
  expect in_proportion([0, 1, 9], facing_bets(2)) == Chances { fold: 0, call: certain, raise: 0 }
}

test "each move is picked by as many rolls as its chance" {
  chances = in_proportion(each([3, 5, 11], [0, 1, 0], [1, 0, 60_000]), facing_bets(1))
  var picks = [0; 3]
  for roll in 0..certain { picks[Int(chances.pick(roll))] += 1 }
  for move in Move.all { expect picks[Int(move)] == chances.of(move) }
}
