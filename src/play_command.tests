import system { FakeStdin, FakeStdout }

fn trained() -> Player {
  var player = Player.new()
  player.train_to(30, 1)
  player
}

const sharp = trained()

// Plays one hand with these replies, and returns what was won and printed.
fn transcript(deal: Deal, you: Seat, seed: Int, replies: Str) -> (Int?, Text) {
  var screen = FakeStdout.new(), dice = random.new(seed)
  won = with Stdin = FakeStdin.new(replies), Console, Stdout = edit screen {
    var input = io.stdin()
    play_hand(sharp, deal, you, edit dice, edit input)
  }

  (won, screen.out.utf8_lossy())
}

// The lines about the cardsharp, up to the showdown.
fn conduct(printed: Str) -> List<Text> {
  printed.cut_text("Showdown!").0
    .split_text("The cardsharp")
    .list()[1..]
    .map(part => { copy part.cut('\n').0 })
}

fn dealt(you: Seat, yours: Card, theirs: Card, tankard: Card) -> Deal {
  (first, second) = if you is :first { (yours, theirs) } else { (theirs, yours) }
  Deal { first, second, tankard }
}

test "the cardsharp acts the same whatever you hold" (deal: Deal, you: Seat, seed: u8) {
  replies = "b\nc\n".repeat(9)
  theirs = deal.card(you.other())
  expected = conduct(transcript(deal, you, seed, replies).1)
  expect expected.size > 0
  for yours in 1..=top_card {
    if yours == theirs or yours == deal.tankard { continue }
    other = dealt(you, yours, theirs, deal.tankard)
    expect conduct(transcript(other, you, seed, replies).1) == expected
  }
}

test "only the moves on offer are understood" {
  opening = Betting.new()
  :goes_on(facing_bet) = opening.after(:raise) else panic("a bet doesn't end the hand")
  expect read_reply(each("c", "check", " CHECK "), opening) == :move(:call)
  expect read_reply(each("b", "bet"), opening) == :move(:raise)
  expect read_reply(each("f", "call", "raise", ""), opening) == :unclear
  expect read_reply("f", facing_bet) == :move(:fold)
  expect read_reply(each("check", "b"), facing_bet) == :unclear
  expect read_reply([0xff], opening) == :unclear
  expect read_reply("?", opening) == :rules and read_reply("q", opening) == :quit
}

test "a hand that's left unfinished counts for nothing" {
  expect transcript(dealt(:first, 1, 2, 3), :first, 0, each("", "q\n", "?\nwhat\n")).0 is none
}

test "every deal comes up" {
  var deck = random.new(1), seen = Set<(Int, Int, Int)>()
  for _ in 0..20_000 {
    deal = shuffle(edit deck)
    seen.add((deal.first, deal.second, deal.tankard))
  }

  expect seen.size == 990
}
