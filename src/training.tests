import ./houses

fn trained(iterations: Count, threads: Int) -> Player {
  var player = Player.new()
  player.train_to(iterations, threads)
  player
}

test "every number of threads trains the same player" {
  expected = trained(4, 1)
  expect expected.lessons != Player.new().lessons
  for threads in 2..=max_rows + 1 { expect trained(4, threads) == expected }
}

test "and so it does in the plain version" {
  expected = trained(4, 1)
  for threads in 1..=max_rows + 1 {
    var player = Player.new()
    player.plain_train_to(4, threads)
    expect player == expected
  }
}

test "so does a longer training, when many chances have become tiny or zero" {
  expected = trained(120, 1)
  for threads in [3, 50] {
    expect trained(120, threads) == expected
    var player = Player.new()
    player.plain_train_to(120, threads)
    expect player == expected
  }
}

test "training in two parts is the same as training straight through" {
  var player = trained(each(0, 1, 2, 15, 16, 19, 20), 2)
  player.train_to(20, 5)
  expect player == trained(20, 1)
}

test "the largest totals and the last iterations don't overflow" {
  full = Lessons { regrets: [[max_weight; 3]; lanes], plays: [[max_weight; 3]; lanes] }
  var player = Player {
    rules: each(brim.standard, houses.dearest),
    iterations: Int.max_value() - 4,
    lessons: List.filled(turn_count, [full; max_slots]),
  }

  player.train_to(Int.max_value(), max_rows)
  expect player.iterations == Int.max_value()

  var totals = copy full.regrets
  absorb(edit totals, [[max_gain; lanes]; 3], slowest_fade)
  expect totals[1][0] <= max_weight
}

test "any house trains the same player on any threads, and after a stop" (
  rules: Rules,
  threads: ShareCount,
) {
  var straight = Player.new(rules), resumed = Player.new(rules)
  straight.plain_train_to(3, 1)
  resumed.train_to(1, threads)
  resumed.train_to(3, threads / 2 + 1)
  expect resumed == straight and resumed.rules == rules
}

test "nothing is learned about cards that aren't in the deck" {
  var player = Player.new(houses.snug)
  player.train_to(4, 3)
  blank = Player.new().lessons[0][0]
  for by_clue in player.lessons {
    expect by_clue[8..].all(spot => spot == blank)
    for spot in by_clue {
      expect spot.regrets[9..] == blank.regrets[9..] and spot.plays[9..] == blank.plays[9..]
    }
  }
}
