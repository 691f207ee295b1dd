fn trained(iterations: Count, threads: Int) -> Player {
  var player = Player.new()
  player.train_to(iterations, threads)
  player
}

test "every number of threads trains the same player" {
  expected = trained(4, 1)
  expect expected.lessons != Player.new().lessons
  for threads in 2..=row_count + 1 { expect trained(4, threads) == expected }
}

test "and so it does in the plain version" {
  expected = trained(4, 1)
  for threads in 1..=row_count + 1 {
    var player = Player.new()
    player.plain_train_to(4, threads)
    expect player == expected
  }
}

test "so does a longer training, when many chances have become tiny or zero" {
  expected = trained(120, 1)
  for threads in [3, 50] {
    expect trained(120, threads) == expected
    var player = Player.new()
    player.plain_train_to(120, threads)
    expect player == expected
  }
}

test "training in two parts is the same as training straight through" {
  var player = trained(each(0, 1, 2, 15, 16, 19, 20), 2)
  player.train_to(20, 5)
  expect player == trained(20, 1)
}

test "the largest totals and the last iterations don't overflow" {
  full = Lessons { regrets: [[max_weight; 3]; lanes], plays: [[max_weight; 3]; lanes] }
  var player = Player {
    iterations: Int.max_value() - 4,
    lessons: List.filled(turn_count, [full; max_slots]),
  }

  player.train_to(Int.max_value(), row_count)
  expect player.iterations == Int.max_value()

  var totals = copy full.regrets
  absorb(edit totals, [[max_gain; lanes]; 3], slowest_fade)
  expect totals[1][0] <= max_weight
}
