test "once the tankard is shown, it boasts of the pour that beats all others" {
  var dice = random.new(0)
  for tankard in 1..=brim.top_card {
    pour = fine_pour(:shown(tankard), edit dice)
    expect pour != tankard
    for rival in 1..=brim.top_card {
      expect rival == pour or rival == tankard or brim.beats(pour, rival, tankard)
    }
  }
}

test "it sometimes boasts and sometimes keeps quiet, and a boast names its card" {
  var voice = Voice(random.new(0)), said = List<Text?>()
  for _ in 0..200 { said.push(voice.on_move(Betting.new(), :shown(8), :raise)) }

  expect said.has(none) and said.has("I'll save you the coin, friend. It's the 7.")
  expect said.all(line => not (line else "").contains("#"))
}

test "it uses all of its taunts before it repeats one" (seed: u8) {
  var voice = Voice(random.new(seed))
  for _ in 0..3 {
    var heard = List<Text>()
    for _ in taunts { heard.push(voice.on_your_fold()) }
    expect heard.sorted() == taunts.sorted()
  }
}
