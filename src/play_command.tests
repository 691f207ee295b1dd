import system { FakeStdin, FakeStdout }
import ./brim { standard, top_card }
import ./houses

fn trained(rules: Rules) -> Player {
  var player = Player.new(rules)
  player.train_to(30, 1)
  player
}

const veteran = trained(standard)
const snug_veteran = trained(houses.snug)

// Plays one hand with these replies, and returns what it came to and what was printed.
fn transcript(player: Player, deal: Deal, you: Seat, seed: Int, replies: Str) -> (Score?, Text) {
  var screen = FakeStdout.new(), sharp = Sharp(player, seed)
  score = with Stdin = FakeStdin.new(replies), Console, Stdout = edit screen {
    var input = io.stdin()
    play_hand(edit sharp, deal, you, edit input)
  }

  (score, screen.out.utf8_lossy())
}

// Returns all that's printed before the showdown, with the reminders of your own card blanked out.
fn conduct(player: Player, deal: Deal, you: Seat, seed: Int, replies: Str) -> Text {
  (_, printed) = transcript(player, deal, you, seed, replies)
  yours = deal.card(you)
  printed.cut_text("Showdown!").0.replace("pour is {yours}.", "").replace("[pour {yours},", "")
}

fn dealt(you: Seat, yours: Card, theirs: Card, tankard: Card) -> Deal {
  (first, second) = if you is :first { (yours, theirs) } else { (theirs, yours) }
  Deal { first, second, tankard }
}

test "the cardsharp acts and talks the same whatever you hold" (deal: Deal, you: Seat, seed: u8) {
  replies = each("b\nc\n", "c\nc\nf\n").repeat(9)
  theirs = deal.card(you.other())
  expected = conduct(veteran, deal, you, seed, replies)
  expect expected.contains("The cardsharp")
  for yours in 1..=top_card {
    if yours == theirs or yours == deal.tankard { continue }
    expect conduct(veteran, dealt(you, yours, theirs, deal.tankard), you, seed, replies) == expected
  }
}

fn sound_alike(rules: Rules, a: Card, b: Card) -> Bool {
  [rules.knock.small, rules.knock.middling].all(limit => (a <= limit) == (b <= limit))
}

test "and whatever the tankard is, until that's announced" (deal: Deal, you: Seat, seed: u8) {
  replies = each("b\nc\n", "c\nc\nf\n").repeat(9)
  expected = conduct(veteran, deal, you, seed, replies)
  for tankard in 1..=top_card {
    if tankard == deal.first or tankard == deal.second { continue }
    until = if sound_alike(standard, tankard, deal.tankard) {
      "It holds"
    } else {
      "knocks on the tankard"
    }

    printed = conduct(veteran, Deal { ..deal, tankard }, you, seed, replies)
    expect printed.cut_text(until).0 == expected.cut_text(until).0
  }
}

// An untrained player moves the same way with any card, so any difference would be a tell.
const novice = Player.new()

test "only its moves can give its own card away" (deal: Deal, you: Seat, seed: u8) {
  replies = each("b\nc\n", "c\nc\nf\n").repeat(9)
  expected = conduct(novice, deal, you, seed, replies)
  for theirs in 1..=top_card {
    if theirs == deal.card(you) or theirs == deal.tankard { continue }
    other = dealt(you, deal.card(you), theirs, deal.tankard)
    expect conduct(novice, other, you, seed, replies) == expected
  }
}

// Returns all that an evening prints.
fn evening(player: Player, seed: Int, replies: Str) -> Text {
  var screen = FakeStdout.new()
  with Stdin = FakeStdin.new(replies), Console, Stdout = edit screen { run(player, seed) }
  screen.out.utf8_lossy()
}

fn hands_in(printed: Str) -> List<Str> { copy printed.split_text("\n--- Hand ")[1..] }

// A person who replies at random for some dozens of hands, and then leaves.
data Guest { seed: Int, says_goodbye: Bool }

fn Guest.replies(self) -> Text {
  lines: List<Str> = ["c\n", "c\n", "b\n", "r\n", "f\n"]
  var whim = random.new(@seed), replies = ""
  for _ in 0..300 {
    replies.add(if whim.chance(0.01) { "?\n" } else { lines[whim.below(5)] })
  }

  if @says_goodbye { replies.add("q\n") }
  replies
}

test "you and the cardsharp take turns to speak first all evening" (seed: Int, guest: Guest) {
  hands = hands_in(evening(veteran, seed, guest.replies()))
  expect hands.size > 20
  for played, hand in hands {
    expect hand.lines()[2].starts_with(if played % 2 == 0 { "[pour" } else { "The cardsharp" })
  }
}

fn number_after(text: Str, lead: Str) -> Int {
  rest = text.cut_text(lead).1 else panic("a showdown names all three cards")
  rest[..rest.skip(0, digits)].to_int() else panic("a card is a number")
}

const digits = ascii_set("0123456789")

// A model of the last word, by an onlooker who only reads what the whole table was told.
fn onlookers_last_word(rules: Rules, printed: Str) -> Text {
  var its_count = 0, your_count = 0
  for hand in hands_in(printed) {
    (betting, some(showdown)) = hand.cut_text("Showdown!") else continue
    last_round = betting.cut_text("It holds").1 else panic("the tankard is turned over first")
    (tankard, yours) = (number_after(last_round, " "), number_after(showdown, "Your "))
    its = number_after(showdown, "The cardsharp's ")

    // From the worst pour to the best. With an odd number, the middle one beats exactly half.
    spills = List.filled_by(rules.cards - tankard, i => rules.cards - i)
    ranked = spills + List.filled_by(tankard - 1, i => i + 1)
    weak = ranked[..ranked.size / 2]

    // Your replies aren't printed, but it only calls or raises in answer to a bet of yours.
    moves = ["bets", "raises", "calls"].filter(word => last_round.contains("The cardsharp {word}"))
    if weak.has(its) { its_count += moves.count(word => word != "calls") }
    if weak.has(yours) { your_count += moves.count(word => word != "bets") }
  }

  if its_count + your_count == 0 { return "" }
  noun = if its_count == 1 { "bluff" } else { "bluffs" }
  "    \"By my count, that's {its_count} {noun} from me and {your_count} from you.\"\n"
}

test "the last word is what an onlooker would count, under any rules" (
  rules: Rules,
  seed: Int,
  guest: Guest,
) {
  player = houses.stubborn(each([1, 1, 1], [0, 1, 1], [0, 0, 1]), rules)
  printed = evening(player, seed, guest.replies())
  expect printed.ends_with(" hands.\n{onlookers_last_word(rules, printed)}")
}

// Deals afresh each card that this hand's transcript doesn't show to the whole table.
fn redeal(rules: Rules, deal: Deal, hand: Str, kept: Seat?, edit dice: Rng) -> Deal {
  if hand.contains("Showdown!") { return deal }
  loop {
    first = if kept == :first { deal.first } else { dice.between(1, rules.cards) }
    second = if kept == :second { deal.second } else { dice.between(1, rules.cards) }
    tankard = if hand.contains("It holds") { deal.tankard } else { dice.between(1, rules.cards) }
    if first == second or first == tankard or second == tankard { continue }
    if sound_alike(rules, tankard, deal.tankard) or not hand.contains("knocks on the tankard. ") {
      return Deal { first, second, tankard }
    }
  }
}

// A model of an evening, which plays its hands again with other cards in place of those that were
// never shown. Only the reminders of your own card are put back.
fn replay(player: Player, seed: Int, replies: Str, printed: Str, keeps_its_card: Bool) -> Text {
  var deck = random.stream(seed, 0), dice = random.stream(seed, 3), sharp = Sharp(player, seed)
  var purse: Purse = 0, told = """
    The cardsharp kicks out a stool for you. The game is Brim.
    Answer with a move or its first letter, ? for the rules, or q to leave.

    """
  with Stdin = FakeStdin.new(replies) {
    var input = io.stdin(), you = Seat.first
    for played, hand in hands_in(printed) {
      real = shuffle(edit deck, player.rules.cards)
      deal =
        redeal(player.rules, real, hand, if keeps_its_card { you.other() } else { none }, edit dice)
      var screen = FakeStdout.new()
      score = with Console, Stdout = edit screen { play_hand(edit sharp, deal, you, edit input) }
      told.add("\n--- Hand {played + 1} ---\n")
      told.add(
        screen.out.utf8_lossy()
          .replace("pour is {deal.card(you)}.", "pour is {real.card(you)}.")
          .replace("[pour {deal.card(you)},", "[pour {real.card(you)},")
      )
      if score?.won is some(count) {
        purse += count
        told.add("You're {standing(purse)}.\n")
      } else {
        told.add("\nYou leave the table {standing(purse)}, after {played} hands.\n")
        told.add(onlookers_last_word(player.rules, told))
      }

      you = you.other()
    }
  }

  told
}

test "an evening reads the same whatever you held unseen, and whatever stayed in the tankard" (
  seed: Int,
  guest: Guest,
) {
  printed = evening(veteran, seed, guest.replies())
  expect printed == replay(veteran, seed, guest.replies(), printed, keeps_its_card: true)
}

test "and whatever the cardsharp held unseen, if its moves don't depend on that" (
  seed: Int,
  guest: Guest,
) {
  printed = evening(novice, seed, guest.replies())
  expect printed == replay(novice, seed, guest.replies(), printed, keeps_its_card: false)
}

test "those hold under house rules too, where the seats still alternate" (
  rules: Rules,
  seed: Int,
  guest: Guest,
) {
  is_trained = each(true, false)
  player = if is_trained { snug_veteran } else { Player.new(rules) }
  printed = evening(player, seed, guest.replies())
  expect printed == replay(player, seed, guest.replies(), printed, keeps_its_card: is_trained)
}

test "with eleven cards, a seed deals the same under any rules" (rules: Rules, seed: Int) {
  pours = [standard, Rules { ..rules, cards: 11 }].map(house => {
    printed = evening(Player.new(house), seed, "c\n".repeat(60))
    hands_in(printed)[..10].map(hand => hand.lines()[1].cut_last(' ').1 else "").join(" ")
  })

  expect pours[0] == pours[1]
}

test "the landlord names the house's sizes" {
  said = Knock.all.map(knock => announcement(houses.snug, :knock(knock)))
  expect said == [
    "The landlord knocks on the tankard. Tink! It's small, 1 to 2.",
    "The landlord knocks on the tankard. Clonk! It's middling, 3 to 6.",
    "The landlord knocks on the tankard. Boom! It's large, 7 to 8.",
  ]
}

test "the guests' hands end in every way, in each round and from both seats" {
  player = if each(true, false) { veteran } else { novice }
  var seen = Set<(Int, Int, Int)>()
  for seed in 0..60 {
    guest = Guest { seed, says_goodbye: true }
    for played, hand in hands_in(evening(player, seed, guest.replies())) {
      endings: List<Str> = ["You leave", "Showdown!", "You win", "You lose"]
      ending = endings.find_where(words => hand.contains(words)) else panic("every hand ends")
      round = hand.count("knocks on the tankard. ") + hand.count("It holds")
      seen.add((played % 2, round, ending))
    }
  }

  // Either player can fold in any round, or you can leave. The last can also end in a showdown.
  expect seen.size == 2 * (3 * 3 + 1)
}

test "only the moves on offer are understood" {
  opening = Betting.new()
  :goes_on(facing_bet) = opening.after(:raise) else panic("a bet doesn't end the hand")
  expect read_reply(standard, each("c", "check", " CHECK "), opening) == :move(:call)
  expect read_reply(standard, each("b", "bet"), opening) == :move(:raise)
  expect read_reply(standard, each("f", "call", "raise", ""), opening) == :unclear
  expect read_reply(standard, "f", facing_bet) == :move(:fold)
  expect read_reply(standard, each("check", "b"), facing_bet) == :unclear
  expect read_reply(standard, [0xff], opening) == :unclear
  expect read_reply(standard, "?", opening) == :rules
    and read_reply(standard, "q", opening) == :quit
}

// Gives one prompt this input, and returns the move that's taken and what was printed.
fn answer(rules: Rules, betting: Betting, typed: Str) -> (Move?, Text) {
  var screen = FakeStdout.new()
  move = with Stdin = FakeStdin.new(typed), Console, Stdout = edit screen {
    var input = io.stdin()
    ask(rules, betting, 7, edit input)
  }

  (move, screen.out.utf8_lossy())
}

fn prompt_at(rules: Rules, betting: Betting) -> Text { answer(rules, betting, "").1 }

// Reads the offers off a prompt, as a person would.
fn offers_in(prompt: Str) -> List<Str> {
  offers = prompt.cut_text("] ").1 else panic("a prompt starts with the pour and the pot")
  offers.trim_suffix("? ").split_text(", ")
}

test "whatever a prompt offers can be typed back, and stakes the amount that it names" {
  rules = each(standard, houses.snug, houses.dearest)
  for turn in turns {
    betting = turn.betting
    prompt = prompt_at(rules, betting)
    var moves = List<Move>()
    for offered in offers_in(prompt) {
      (taken, printed) = answer(rules, betting, offered)
      expect printed == prompt
      expect taken == answer(rules, betting, offered.first_bytes(1)).0

      move = taken else panic("an offer's letter is a move")
      named = offered.words().filter_map(word => word.to_int())
      expect betting.cost(rules, move) == named.sum()
      moves.push(move)
    }

    expect moves == Move.all.filter(move => betting.allows(move))
  }
}

// Returns an offer's words, and all that can be made of them by stopping short, or by dropping,
// changing or adding one.
fn near_misses(offered: Str) -> List<List<Str>> {
  others = "fold check call bet raise to f c b r 0 1 2 4 8 02 +2 -2 12 21 2.0 coins , q"
  words = offered.words().list()
  var found = List<List<Str>>()
  for at in 0..=words.size {
    (before, rest, after) = (words[..at], words[at..], words[min(at + 1, words.size)..])
    found.extend([copy before, before + after])
    for other in others.words() {
      found.extend([before + [other] + after, before + [other] + rest])
    }
  }

  found
}

table Gap | text: Str {
  space   | " "
  spaces  | "   "
  tab     | "\t"
  mixed   | "\t \t\t "
}

test "a reply is a move only if it's an offer, its word or its letter, however it's spaced" (
  turn: TurnId,
  gap: Gap,
  margin: Gap?,
  is_upper: Bool,
  house: Rules,
) {
  rules = if each(true, false) { standard } else { house }
  betting = turns[turn].betting
  prompt = prompt_at(rules, betting)
  offers = offers_in(prompt)
  refusal = "{prompt}Pick one of those moves, or ? for the rules, or q to leave.\n{prompt}"
  edge = margin?.text else ""
  for words in offers.flat_map(offered => near_misses(offered)) {
    plain = words.join(" ")
    spaced = "{edge}{words.join(gap.text)}{edge}\n"
    answered = answer(rules, betting, if is_upper { spaced.upper_ascii() } else { spaced })
    if plain == "q" {
      expect answered == (none, prompt)
    } else if offers.any(whole => [whole, whole.cut(' ').0, whole.first_bytes(1)].has(plain)) {
      expect answered == answer(rules, betting, plain.first_bytes(1))
    } else {
      expect answered == (none, refusal)
    }
  }
}

test "any blank may be at a reply's ends, but only spaces and tabs part its words" {
  expect read_reply(standard, "\r\u{c} bet 1\u{c}\r", Betting.new()) == :move(:raise)
  gap = each("", "\r", "\u{b}", "\u{c}", "\u{a0}")
  expect read_reply(standard, "bet{gap}1", Betting.new()) == :unclear
}

test "a hand that's left unfinished counts for nothing" {
  expect transcript(veteran, dealt(:first, 1, 2, 3), :first, 0, each("", "q\n", "?\nwhat\n")).0
    is none
}

// This one bets or raises whenever it can.
const bully = houses.stubborn([0, 0, 1])

test "a bluff that's raised or called counts, but not if the hand is folded or left" {
  deal = dealt(:first, 10, 11, 1)  // These are the two worst pours.
  (last_round, expected): (Str, Bluffs?) = each(
    ("b\nc\n", some(Bluffs { sharps: 1, yours: 1 })),
    ("c\nr\n", some(Bluffs { sharps: 1, yours: 1 })),
    ("c\nc\n", some(Bluffs { sharps: 1 })),
    ("b\nf\n", some(Bluffs {})),
    ("c\nf\n", some(Bluffs {})),
    ("b\nq\n", none),
    ("b\n", none),
  )

  expect transcript(bully, deal, :first, 0, "b\nc\nb\nc\n{last_round}").0?.bluffs == expected
}

test "nor does a bluff of yours that it folds to, since it never sees your pour" {
  timid = houses.stubborn([1, 0, 0])
  var player = houses.stubborn([0, 1, 0])
  for id, turn in turns {
    if turn.betting.faces_bet() { player.lessons[id] = timid.lessons[id] }
  }

  (score, _) = transcript(player, dealt(:first, 11, 2, 1), :first, 0, "c\nc\nb\n")
  expect score == Score { won: 1, bluffs: Bluffs {} }
}

test "every deal comes up" {
  (cards, count) = each((11, 990), (8, 336), (6, 120))
  var deck = random.new(1), seen = Set<(Int, Int, Int)>()
  for _ in 0..20_000 {
    deal = shuffle(edit deck, cards)
    seen.add((deal.first, deal.second, deal.tankard))
  }

  expect seen.size == count
}
