import system { FakeStdin, FakeStdout }

fn trained() -> Player {
  var player = Player.new()
  player.train_to(30, 1)
  player
}

const veteran = trained()

// Plays one hand with these replies, and returns what was won and printed.
fn transcript(player: Player, deal: Deal, you: Seat, seed: Int, replies: Str) -> (Int?, Text) {
  var screen = FakeStdout.new(), sharp = Sharp(player, seed)
  won = with Stdin = FakeStdin.new(replies), Console, Stdout = edit screen {
    var input = io.stdin()
    play_hand(edit sharp, deal, you, edit input)
  }

  (won, screen.out.utf8_lossy())
}

// Returns all that's printed before the showdown, with the reminders of your own card blanked out.
fn conduct(player: Player, deal: Deal, you: Seat, seed: Int, replies: Str) -> Text {
  (_, printed) = transcript(player, deal, you, seed, replies)
  yours = deal.card(you)
  printed.cut_text("Showdown!").0.replace("pour is {yours}.", "").replace("[pour {yours},", "")
}

fn dealt(you: Seat, yours: Card, theirs: Card, tankard: Card) -> Deal {
  (first, second) = if you is :first { (yours, theirs) } else { (theirs, yours) }
  Deal { first, second, tankard }
}

test "the cardsharp acts and talks the same whatever you hold" (deal: Deal, you: Seat, seed: u8) {
  replies = each("b\nc\n", "c\nc\nf\n").repeat(9)
  theirs = deal.card(you.other())
  expected = conduct(veteran, deal, you, seed, replies)
  expect expected.contains("The cardsharp")
  for yours in 1..=top_card {
    if yours == theirs or yours == deal.tankard { continue }
    expect conduct(veteran, dealt(you, yours, theirs, deal.tankard), you, seed, replies) == expected
  }
}

test "and whatever the tankard is, until that's announced" (deal: Deal, you: Seat, seed: u8) {
  replies = each("b\nc\n", "c\nc\nf\n").repeat(9)
  expected = conduct(veteran, deal, you, seed, replies)
  for tankard in 1..=top_card {
    if tankard == deal.first or tankard == deal.second { continue }
    sounds_alike = (tankard <= 4) == (deal.tankard <= 4) and (tankard >= 8) == (deal.tankard >= 8)
    until = if sounds_alike { "It holds" } else { "knocks on the tankard" }
    printed = conduct(veteran, Deal { ..deal, tankard }, you, seed, replies)
    expect printed.cut_text(until).0 == expected.cut_text(until).0
  }
}

// An untrained player moves the same way with any card, so any difference would be a tell.
const novice = Player.new()

test "only its moves can give its own card away" (deal: Deal, you: Seat, seed: u8) {
  replies = each("b\nc\n", "c\nc\nf\n").repeat(9)
  expected = conduct(novice, deal, you, seed, replies)
  for theirs in 1..=top_card {
    if theirs == deal.card(you) or theirs == deal.tankard { continue }
    other = dealt(you, deal.card(you), theirs, deal.tankard)
    expect conduct(novice, other, you, seed, replies) == expected
  }
}

test "only the moves on offer are understood" {
  opening = Betting.new()
  :goes_on(facing_bet) = opening.after(:raise) else panic("a bet doesn't end the hand")
  expect read_reply(each("c", "check", " CHECK "), opening) == :move(:call)
  expect read_reply(each("b", "bet"), opening) == :move(:raise)
  expect read_reply(each("f", "call", "raise", ""), opening) == :unclear
  expect read_reply("f", facing_bet) == :move(:fold)
  expect read_reply(each("check", "b"), facing_bet) == :unclear
  expect read_reply([0xff], opening) == :unclear
  expect read_reply("?", opening) == :rules and read_reply("q", opening) == :quit
}

test "a hand that's left unfinished counts for nothing" {
  expect transcript(veteran, dealt(:first, 1, 2, 3), :first, 0, each("", "q\n", "?\nwhat\n")).0
    is none
}

test "every deal comes up" {
  var deck = random.new(1), seen = Set<(Int, Int, Int)>()
  for _ in 0..20_000 {
    deal = shuffle(edit deck)
    seen.add((deal.first, deal.second, deal.tankard))
  }

  expect seen.size == 990
}
