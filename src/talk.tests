test "once the tankard is shown, a boast names the pour that beats all others" {
  var dice = random.new(0)
  for tankard in 1..=brim.top_card {
    pour = fine_pour(brim.default_rules, :shown(tankard), edit dice)
    expect pour != tankard
    for rival in 1..=brim.top_card {
      expect rival == pour or rival == tankard or brim.beats(pour, rival, tankard)
    }
  }
}

fn boasted(rules: Rules, clue: Clue) -> List<Card> {
  var dice = random.new(0), pours = List<Card>()
  for _ in 0..50 { pours.push_unique(fine_pour(rules, clue, edit dice)) }
  pours.sorted()
}

test "under the default rules, each clue has its own few pours to boast of" {
  expect boasted(brim.default_rules, :hidden) == [3, 4, 5, 6]
  expect boasted(brim.default_rules, :knock(:small)) == [1, 2]
  expect boasted(brim.default_rules, :knock(:middling)) == [4, 5]
  expect boasted(brim.default_rules, :knock(:large)) == [7, 8]
}

fn wins_less_losses(rules: Rules, round: brim.Round, clue: Clue, pour: Card) -> Int {
  var lead = 0
  for tankard in 1..=rules.cards {
    if tankard == pour or rules.clue(round, tankard) != clue { continue }
    for rival in 1..=rules.cards {
      if rival == pour or rival == tankard { continue }
      lead += if brim.beats(pour, rival, tankard) { 1 } else { -1 }
    }
  }

  lead
}

test "with every deck, knock and clue, a boast names a card in the deck that usually wins" {
  cards = each(6..=11)
  for small in 2..=cards - 4 {
    for middling in small + 2..=cards - 2 {
      rules = Rules { ..brim.default_rules, cards, knock: brim.Sizes { small, middling } }
      for round in brim.Round.all {
        for tankard in 1..=cards {
          clue = rules.clue(round, tankard)
          for pour in boasted(rules, clue) {
            expect pour <= cards and wins_less_losses(rules, round, clue, pour) > 0
          }
        }
      }
    }
  }
}

test "the cardsharp sometimes boasts and sometimes keeps quiet, and a boast names a card" {
  var voice = Voice(random.new(0)), said = List<Text?>()
  for _ in 0..200 {
    said.push(voice.on_move(brim.default_rules, Betting.new(), :shown(8), :raise))
  }

  expect said.has(none) and said.has("I'll save you the coin, friend. It's the 7.")
  expect said.all(line => not (line else "").contains("#"))
}

test "the cardsharp uses all of its taunts before it repeats one" (seed: u8) {
  var voice = Voice(random.new(seed))
  for _ in 0..3 {
    var heard = List<Text>()
    for _ in taunts { heard.push(voice.on_your_fold()) }
    expect heard.sorted() == taunts.sorted()
  }
}

test "the last word counts the bluffs, if there were any" {
  expect last_word(Bluffs {}) is none
  (sharps, yours, counts) = each(
    (2, 1, "2 bluffs from me and 1"),
    (1, 0, "1 bluff from me and 0"),
    (0, 2, "0 bluffs from me and 2"),
    (1001, 1_234_567, "1,001 bluffs from me and 1,234,567"),
  )

  expect last_word(Bluffs { sharps, yours }) == "By my count, that's {counts} from you."
}
