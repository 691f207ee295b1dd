import ../brim { default_rules, top_card }
import ../sample_players { novice, stubborn, veteran }
import ./prompt { reader_of, take_printed }

with prompt

// Plays one hand with these replies, and returns what it came to and what was printed.
fn transcript(player: Player, deal: Deal, you: Seat, seed: Int, replies: Str) -> (Score?, Text) {
  var sharp = Sharp(player, seed), input = reader_of(replies)
  score = play_hand(edit sharp, deal, you, edit input)
  (score, take_printed())
}

// Returns all that's printed before the showdown, with the reminders of your own card blanked out.
fn conduct(player: Player, deal: Deal, you: Seat, seed: Int, replies: Str) -> Text {
  (_, printed) = transcript(player, deal, you, seed, replies)
  yours = deal.card(you)
  printed.cut_text("Showdown!").0.replace("pour is {yours}.", "").replace("[pour {yours},", "")
}

fn dealt(you: Seat, yours: Card, theirs: Card, tankard: Card) -> Deal {
  (first, second) = if you is :first { (yours, theirs) } else { (theirs, yours) }
  Deal { first, second, tankard }
}

test "the cardsharp acts and talks the same whatever you hold" (deal: Deal, you: Seat, seed: u8) {
  replies = each("b\nc\n", "c\nc\nf\n").repeat(9)
  theirs = deal.card(you.other())
  expected = conduct(veteran, deal, you, seed, replies)
  expect expected.contains("The cardsharp")
  for yours in 1..=top_card {
    if yours == theirs or yours == deal.tankard { continue }
    expect conduct(veteran, dealt(you, yours, theirs, deal.tankard), you, seed, replies) == expected
  }
}

pub fn sound_alike(rules: Rules, a: Card, b: Card) -> Bool {
  [rules.knock.small, rules.knock.middling].all(limit => (a <= limit) == (b <= limit))
}

test "the cardsharp acts and talks the same whatever the tankard is, until that's announced" (
  deal: Deal,
  you: Seat,
  seed: u8,
) {
  replies = each("b\nc\n", "c\nc\nf\n").repeat(9)
  expected = conduct(veteran, deal, you, seed, replies)
  for tankard in 1..=top_card {
    if tankard == deal.first or tankard == deal.second { continue }
    until = if sound_alike(default_rules, tankard, deal.tankard) {
      "It holds"
    } else {
      "knocks on the tankard"
    }

    printed = conduct(veteran, Deal { ..deal, tankard }, you, seed, replies)
    expect printed.cut_text(until).0 == expected.cut_text(until).0
  }
}

// A novice moves the same way with any card, so any difference would be a tell.
test "only the cardsharp's moves can give its own card away" (deal: Deal, you: Seat, seed: u8) {
  replies = each("b\nc\n", "c\nc\nf\n").repeat(9)
  expected = conduct(novice, deal, you, seed, replies)
  for theirs in 1..=top_card {
    if theirs == deal.card(you) or theirs == deal.tankard { continue }
    other = dealt(you, deal.card(you), theirs, deal.tankard)
    expect conduct(novice, other, you, seed, replies) == expected
  }
}

test "a hand that's left unfinished counts for nothing" {
  expect transcript(veteran, dealt(:first, 1, 2, 3), :first, 0, each("", "q\n", "?\nwhat\n")).0
    is none
}

// This one bets or raises whenever it can.
const bully = stubborn([0, 0, 1])

test "a bluff that's raised or called counts, but not if the hand is folded or left" {
  deal = dealt(:first, 10, 11, 1)  // These are the two worst pours.
  (last_round, expected): (Str, Bluffs?) = each(
    ("b\nc\n", some(Bluffs { sharps: 1, yours: 1 })),
    ("c\nr\n", some(Bluffs { sharps: 1, yours: 1 })),
    ("c\nc\n", some(Bluffs { sharps: 1 })),
    ("b\nf\n", some(Bluffs {})),
    ("c\nf\n", some(Bluffs {})),
    ("b\nq\n", none),
    ("b\n", none),
  )

  expect transcript(bully, deal, :first, 0, "b\nc\nb\nc\n{last_round}").0?.bluffs == expected
}

test "a bluff that the cardsharp folds to doesn't count, since it never sees your pour" {
  timid = stubborn([1, 0, 0])
  var player = stubborn([0, 1, 0])
  for id, turn in turns {
    if turn.betting.faces_bet() { player.lessons[id] = timid.lessons[id] }
  }

  (score, _) = transcript(player, dealt(:first, 11, 2, 1), :first, 0, "c\nc\nb\n")
  expect score == Score { won: 1, bluffs: Bluffs {} }
}
