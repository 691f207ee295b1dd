import ./learning { choice_count }

test "every legal move in the tree has exactly one place" {
  var roots: List<TurnId> = [tree.opening]
  for route in 0..route_count {
    second = after(tree.opening, route)
    roots.push(second)
    for later in 0..route_count { roots.push(after(second, later)) }
  }

  var seen = Set<(Int, Int)>()
  for root in roots {
    for seat in Seat.all {
      for choice in 0..choice_count {
        Place { turn, move } = place(root, seat, choice)
        betting = turns[turn].betting
        expect betting.seat == seat and betting.round == turns[root].betting.round
        expect betting.allows(move) and not seen.has((turn, Int(move)))
        seen.add((turn, Int(move)))
      }
    }
  }

  expect seen.size == turns.sum(turn => turn.next.count(next => next is not :illegal))
}
