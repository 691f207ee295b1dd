test "once the tankard is shown, it boasts of the pour that beats all others" {
  var dice = random.new(0)
  for tankard in 1..=brim.top_card {
    pour = fine_pour(:shown(tankard), edit dice)
    expect pour != tankard
    for rival in 1..=brim.top_card {
      expect rival == pour or rival == tankard or brim.beats(pour, rival, tankard)
    }
  }
}

test "it sometimes boasts and sometimes keeps quiet, and a boast names its card" {
  var dice = random.new(0), said = List<Text?>()
  for _ in 0..200 {
    said.push(on_move(Betting.new(), :shown(8), :raise, edit dice))
  }

  expect said.has(none) and said.has("I'll save you the coin, friend. It's the 7.")
  expect said.all(line => not (line else "").contains("#"))
}
