import ./sample_players { lopsided, stubborn }
import ./sample_rules
import ./tree { Next }

expect coins_a_hand(-0.000004) == "0.00000" and coins_a_hand(-0.0) == "0.00000"
expect coins_a_hand(-0.000006) == "-0.00001" and coins_a_hand(12.345678) == "12.34568"

test "players who never bet always show down, break even and never bluff" {
  printed = report(stubborn([0, 1, 0], each(brim.default_rules, sample_rules.snug)))
  expect printed.ends_with("The first seat wins: 0.00000\nShowdowns: 100.0%\nBluffs: 0.0%")
}

test "if every opening is a bet and every answer a fold, the first seat wins the ante" {
  var player = stubborn([1, 0, 0], sample_rules.snug)
  player.lessons[tree.opening] = stubborn([0, 0, 1]).lessons[tree.opening]
  expect report(player).ends_with("The first seat wins: 3.00000\nShowdowns: 0.0%\nBluffs: 0.0%")
}

// With a given tankard, the pours beat 0, 1 and so on up to `cards - 2` others. With six cards, the
// one that beats two of the four isn't weak.
test "players who always raise bluff as often as their pours are weak" {
  (cards, share) = each((6, "40.0%"), (7, "50.0%"), (8, "42.9%"), (11, "50.0%"))
  player = stubborn([0, 0, 1], brim.Rules { ..sample_rules.smallest, cards })
  expect report(player).ends_with("Bluffs: {share}")
}

// This model follows each way to play a deal to its end, and only counts there. `bets` says
// of each of the last round's bets so far whether it was a bluff.
fn model_walk(
  player: Player,
  deal: Deal,
  next: Next,
  chance: F64,
  bets: [Bool],
  edit sums: Totals,
) {
  if next is :ends(ending) {
    sums.first_seat_wins -= chance * F64(ending.winnings(player.rules, deal, :second))
    if ending is not :folded(_, _) { sums.showdowns += chance }
    sums.last_bets += chance * F64(bets.size)
    sums.bluffs += chance * F64(bets.count(is_bluff => is_bluff))
  }

  :turn(id) = next else return
  betting = turns[id].betting
  (pour, cards) = (deal.card(betting.seat), player.rules.cards)
  beaten = if pour > deal.tankard { cards - pour } else { cards - deal.tankard + pour - 1 }
  odds = strategy.chances_at(player, Sight.of(player.rules, deal, id))
  for m, move in Move.all {
    if odds.of(move) == 0 { continue }
    var made = copy bets
    if move is :raise and betting.round is :turned { made.push(beaten < cards - 2 - beaten) }
    onward = chance * F64(odds.of(move)) / F64(certain)
    model_walk(player, deal, turns[id].next[m], onward, made, edit sums)
  }
}

test "balance's totals are the model's, for any player and rules" (seed: u16, rules: brim.Rules) {
  (player, n) = (lopsided(seed, rules), rules.cards)
  var expected = Totals {}
  for i in 0..n * n * n {
    (first, second, tankard) = (i % n + 1, i / n % n + 1, i / n / n + 1)
    if Set.of([first, second, tankard]).size < 3 { continue }
    model_walk(player, Deal { first, second, tankard }, :turn(tree.opening), 1.0, [], edit expected)
  }

  totals = play_itself(player)
  expect (totals.first_seat_wins - expected.first_seat_wins).abs() < 1e-7
  expect (totals.showdowns - expected.showdowns).abs() < 1e-7
  expect (totals.last_bets - expected.last_bets).abs() < 1e-7
  expect (totals.bluffs - expected.bluffs).abs() < 1e-7
}
