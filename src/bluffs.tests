import ./brim { Card, default_rules }
import ./sample_rules

fn weak_pours(rules: Rules, tankard: Card) -> List<Card> {
  var pours = List<Card>()
  for first in 1..=rules.cards {
    if first == tankard { continue }
    second =
      [1, 2, 3].first_where(card => card != first and card != tankard) else panic("one's free")
    if is_weak(rules, Deal { first, second, tankard }, :first) { pours.push(first) }
  }

  pours
}

test "the weak pours are the worst spills, and then the smallest that fit" {
  expect weak_pours(default_rules, 1) == [7, 8, 9, 10, 11]
  expect weak_pours(default_rules, 8) == [1, 2, 9, 10, 11]
  expect weak_pours(default_rules, 11) == [1, 2, 3, 4, 5]
}

test "a pour that beats exactly half of the house's other cards isn't weak" {
  expect weak_pours(sample_rules.snug, 3) == [6, 7, 8]   // The 5 beats three of six.
  expect weak_pours(sample_rules.smallest, 6) == [1, 2]  // The 3 beats two of four.
}
