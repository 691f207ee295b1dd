test "each move leads where the rules say, and always to a later turn" {
  expect turns[opening].betting == Betting.new()
  for id, turn in turns {
    for move in Move.all {
      match turn.next[Int(move)] {
        :turn(later) => {
          expect later > id and turn.betting.after(move) == :goes_on(turns[later].betting)
        }
        :ends(ending) => expect turn.betting.after(move) == :ends(ending)
        :illegal => expect not turn.betting.allows(move)
      }
    }
  }
}

test "no two histories share a turn" {
  for id in 1..turn_count {
    expect turns.sum(turn => turn.next.count(n => n == :turn(id))) == 1
  }
}

test "each move adds its cost to the pot" (rules: brim.Rules) {
  for turn in turns {
    for m, move in Move.all {
      pot = turn.betting.pot(rules) + turn.betting.cost(rules, move)
      if turn.next[m] is :turn(later) { expect turns[later].betting.pot(rules) == pot }
      if turn.next[m] is :ends(:showdown(paid)) { expect 2 * rules.stake(paid) == pot }
    }
  }
}
