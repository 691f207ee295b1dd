test "the default knock is by thirds" {
  (cards, knock) = each((6, "2,4"), (7, "2,5"), (8, "3,5"), (9, "3,6"), (10, "3,7"), (11, "4,7"))
  rules = Request.read(cards, none, none, none).with_defaults()
  expect "{rules.as_options()}" == "--cards {cards} --ante 1 --bets 1,2,4 --knock {knock}"
}

test "a knock is taken just when each size has two cards" {
  cards = each(6..=11)
  for x in -1..=12 {
    for y in -1..=12 {
      deck = List.filled_by(cards, i => i + 1)
      counts = [deck.count(c => c <= x), deck.count(c => x < c <= y), deck.count(c => c > y)]
      if counts.all(count => count >= 2) {
        expect Request.read(cards, none, none, "{x},{y}").knock == Sizes { small: x, middling: y }
      } else {
        expect Request.read(cards, none, none, "{x},{y}") fails :knock
      }
    }
  }
}

test "rules as they're written ask for those rules, and no others" (rules: Rules, other: Rules) {
  written = "{rules.as_options()}"
  [_, _, _, _, "--bets", bets, "--knock", knock] = written.words().list() else panic("4 options")
  request = Request.read(rules.cards, rules.ante, bets, knock)
  expect request.with_defaults() == rules and request.allows(other) == (other == rules)
}
