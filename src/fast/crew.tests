import random
import ../brim { top_card }
import ../sample_players { plainly_trained }
import ../training { Player }
import ./layout

fn expect_plain_result(start: Player, count: Int, threads: Int) {
  var lessons: AllLessons = copy start.lessons
  expect train(edit lessons, start.iterations, start.iterations + count, threads)
  expect lessons == plainly_trained(start, start.iterations + count).lessons
}

test "a new player learns just what the plain version teaches it" {
  expect_plain_result(Player.new(), each(1, 2, 70), each(1, 4))
}

// `draw` returns the regret and the plays for each move that can be made.
fn drawn_player(iterations: Count, draw: fn() -> (Int, Int)) -> Player {
  var player = Player { ..Player.new(), iterations }
  for id, turn in turns {
    round = turn.betting.round
    for slot in 0..spots.slot_count(round) {
      edit spot = player.lessons[id][slot]
      for card in 1..=top_card {
        if round is :turned and card == slot + 1 { continue }
        for m in 0..3 {
          if turn.next[m] is :illegal { continue }
          (spot.regrets[card][m], spot.plays[card][m]) = draw()
        }
      }
    }
  }

  player
}

// A player that no training would give, with totals of every size that workers take.
fn wild_player(seed: u32, iterations: Count) -> Player {
  var rng = random.new(seed)
  drawn_player(iterations, () => {
    (min(rng.below(3), 1) * rng.below(1 << rng.below(30)), rng.below(max_plays >> rng.below(52)))
  })
}

test "any player learns just what the plain version teaches it, at any age and on any threads" (
  seed: u32,
  age: u8,
  threads: u8,
) {
  iterations = (1 << Int(age % 26)) - 1 + Int(seed % 2)
  expect_plain_result(wild_player(seed, iterations), 3, Int(threads % 12) + 1)
}

// It makes every move often, so a deal that's lost, repeated or misplaced shows in its regrets.
fn busy_player(iterations: Count) -> Player {
  var rng = random.new(1)
  drawn_player(iterations, () => (rng.between(1 << 29, 1 << 30), rng.between(1, max_plays)))
}

test "every division of the deals teaches what the plain version does, whoever learns first" {
  expect_plain_result(busy_player(each(100, 101)), 3, each(1..=top_card))
}

test "the workers hold every total that fits" {
  (start, shares) = (busy_player(0), divide(each(1..=top_card)))
  var lessons: AllLessons = Player.new().lessons
  for own in 0..shares.size { Worker.load(start.lessons, shares, own).store(edit lessons) }
  expect lessons == start.lessons
}

test "large regrets and the largest plays stay exact, up to the last iteration" {
  var rng = random.new(2)
  start = drawn_player(each(0, 1 << 23, Int.max_value() - 3), () => {
    (max_regret_sum / 4 - rng.below(1 << 20), max_plays - rng.below(2))
  })

  expect_plain_result(start, 3, each(1, top_card))
}

test "every tankard goes to exactly one thread, and the shares are even" {
  for threads in 1..=top_card + 1 {
    shares = divide(threads)
    expect shares.size == (if threads < top_card { min(threads, 4) } else { top_card })
    expect shares.flatten().sorted() == List.filled_by(top_card, i => i + 1)
    expect shares.all(share => 1 <= share.size <= top_card.ceil_div(shares.size))
  }
}

fn expect_left_to_plain(start: Player) {
  var player = copy start
  expect not train(edit player.lessons, start.iterations, start.iterations + 4, 3)
  expect player == start
  player.train_to(start.iterations + 4, 3)
  expect player == plainly_trained(start, start.iterations + 4)
}

const last_root = layout.after(layout.after(tree.opening, 0), 0)

test "totals that are too large are left to the plain version" {
  var player = Player.new()
  edit spot = player.lessons[each(tree.opening, last_root)][0]
  match each(0..3) {
    0 => spot.plays[5][1] = max_plays + 1
    1 => spot.regrets[5][1] = max_regret_sum + 1
    else => spot.regrets[5] = [0, max_regret_sum, 1]
  }

  expect_left_to_plain(player)
}

test "totals that grow too large on the way are left to the plain version" {
  // A 1 is the best card with a tankard of 2, and a new player calls often enough for a bet to pay.
  var player = Player.new()
  (turn, slot, card) = each((tree.opening, 0, 4), (last_root, 1, 1))
  player.lessons[turn][slot].regrets[card] = [0, max_regret_sum - 1, 0]
  expect_left_to_plain(player)
}

test "totals for a move or a card that can't be are left to the plain version" {
  var player = Player.new()
  (card, m) = each((0, 1), (1, 1), (5, 0))
  edit spot = player.lessons[last_root][0]
  if each(true, false) { spot.regrets[card][m] = 1 << 20 } else { spot.plays[card][m] = 9 }
  expect_left_to_plain(player)
}

test "totals for a clue that their round doesn't have are left to the plain version" {
  var player = Player.new()
  edit spot = player.lessons[tree.opening][1]
  if each(true, false) { spot.regrets[5][1] = 1 } else { spot.plays[5][1] = 1 }
  expect_left_to_plain(player)
}

test "regrets that were too large are remembered after they have shrunk" {
  // It nearly always folds here, so it gains less for folding than fading takes away.
  var player = Player.new()
  at = layout.place(each(tree.opening, last_root), :first, learning.last_call)
  player.lessons[at.turn][0].regrets[top_card] = [max_regret_sum - 1000, 1001, 0]
  expect fits(player.lessons)
  expect plainly_trained(player, 4).lessons[at.turn][0].regrets[top_card].sum() < max_regret_sum
  expect_left_to_plain(player)
}

test "resuming gives the same player, even if the two versions take turns" {
  // As above, this regret starts too large and soon fades.
  var start = Player.new()
  at = layout.place(last_root, :first, learning.last_call)
  start.lessons[at.turn][0].regrets[top_card] = [max_regret_sum - 1000, 1001, 0]

  var resumed = copy start
  resumed.train_to(each(3, 4), 7)
  expect train(edit resumed.lessons, resumed.iterations, 8, 3)
  start.train_to(8, 2)
  expect resumed.lessons == start.lessons
}
