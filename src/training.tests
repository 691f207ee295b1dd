import ./sample_players { largest, plainly_trained, trained }
import ./sample_rules

test "every number of threads trains the same player" {
  expected = trained(4)
  expect expected.lessons != Player.new().lessons
  for threads in 2..=max_rows + 1 { expect trained(4, threads: threads) == expected }
}

test "the plain version trains the fast one's player on every number of threads" {
  expected = trained(4)
  for threads in 1..=max_rows + 1 { expect plainly_trained(Player.new(), 4, threads) == expected }
}

test "a processor without a quick mul_add trains the same player" {
  var player = Player.new()
  player.train_to(4, 3, has_quick_mul_add: false)
  expect player == trained(4)
}

test "threads and versions agree after a longer training, when many chances are tiny or zero" {
  expected = trained(120)
  for threads in [3, 50] {
    expect trained(120, threads: threads) == expected
    expect plainly_trained(Player.new(), 120, threads) == expected
  }
}

test "training in two parts is the same as training straight through" {
  var player = trained(each(0, 1, 2, 15, 16, 19, 20), threads: 2)
  player.train_to(20, 5)
  expect player == trained(20)
}

test "the largest totals and the last iterations don't overflow" {
  start = largest(Int.max_value() - 4, each(brim.default_rules, sample_rules.dearest))
  var player = copy start
  player.train_to(Int.max_value(), max_rows)
  expect player.iterations == Int.max_value()

  var totals = copy start.lessons[0][0].regrets
  absorb(edit totals, [[max_gain; lanes]; 3], slowest_fade)
  expect totals[1][0] <= max_weight
}

test "any house trains the same player on any threads, and after a stop" (
  rules: Rules,
  threads: ShareCount,
) {
  var resumed = trained(1, rules, threads)
  resumed.train_to(3, threads / 2 + 1)
  expect resumed == plainly_trained(Player.new(rules), 3) and resumed.rules == rules
}

test "nothing is learned about cards that aren't in the deck" {
  player = trained(4, sample_rules.snug, threads: 3)
  blank = Player.new().lessons[0][0]
  for by_clue in player.lessons {
    expect by_clue[8..].all(spot => spot == blank)
    for spot in by_clue {
      expect spot.regrets[9..] == blank.regrets[9..] and spot.plays[9..] == blank.plays[9..]
    }
  }
}
