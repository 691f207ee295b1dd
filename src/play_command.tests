import ./brim { Rules, default_rules }
import ./play/hand { sound_alike }
import ./play/narration { standing }
import ./play/prompt { reader_of, take_printed, type_in }
import ./sample_players { novice, stubborn, trained, veteran }
import ./sample_rules

with prompt

const snug_veteran = trained(30, sample_rules.snug)

// Returns all that an evening prints.
fn evening(player: Player, seed: Int, replies: Str) -> Text {
  type_in(replies)
  run(player, seed)
  take_printed()
}

fn hands_in(printed: Str) -> List<Str> { copy printed.split_text("\n--- Hand ")[1..] }

// A person who replies at random for some dozens of hands, and then leaves.
data Guest { seed: Int, says_goodbye: Bool }

fn Guest.replies(self) -> Text {
  lines: List<Str> = ["c\n", "c\n", "b\n", "r\n", "f\n"]
  var whim = random.new(@seed), replies = ""
  for _ in 0..300 {
    replies.add(if whim.chance(0.01) { "?\n" } else { lines[whim.below(5)] })
  }

  if @says_goodbye { replies.add("q\n") }
  replies
}

test "you and the cardsharp take turns to speak first all evening" (seed: Int, guest: Guest) {
  hands = hands_in(evening(veteran, seed, guest.replies()))
  expect hands.size > 20
  for played, hand in hands {
    expect hand.lines()[2].starts_with(if played % 2 == 0 { "[pour" } else { "The cardsharp" })
  }
}

fn number_after(text: Str, lead: Str) -> Int {
  rest = text.cut_text(lead).1 else panic("a showdown names all three cards")
  rest[..rest.skip(0, digits)].to_int() else panic("a card is a number")
}

const digits = ascii_set("0123456789")

// A model of the last word, by an onlooker who only reads what the whole table was told.
fn onlookers_last_word(rules: Rules, printed: Str) -> Text {
  var its_count = 0, your_count = 0
  for hand in hands_in(printed) {
    (betting, some(showdown)) = hand.cut_text("Showdown!") else continue
    last_round = betting.cut_text("It holds").1 else panic("the tankard is turned over first")
    (tankard, yours) = (number_after(last_round, " "), number_after(showdown, "Your "))
    its = number_after(showdown, "The cardsharp's ")

    // From the worst pour to the best. With an odd number, the middle one beats exactly half.
    spills = List.filled_by(rules.cards - tankard, i => rules.cards - i)
    ranked = spills + List.filled_by(tankard - 1, i => i + 1)
    weak = ranked[..ranked.size / 2]

    // Your replies aren't printed, but it only calls or raises in answer to a bet of yours.
    moves = ["bets", "raises", "calls"].filter(word => last_round.contains("The cardsharp {word}"))
    if weak.has(its) { its_count += moves.count(word => word != "calls") }
    if weak.has(yours) { your_count += moves.count(word => word != "bets") }
  }

  if its_count + your_count == 0 { return "" }
  noun = if its_count == 1 { "bluff" } else { "bluffs" }
  "    \"By my count, that's {its_count} {noun} from me and {your_count} from you.\"\n"
}

test "the last word is what an onlooker would count, under any rules" (
  rules: Rules,
  seed: Int,
  guest: Guest,
) {
  player = stubborn(each([1, 1, 1], [0, 1, 1], [0, 0, 1]), rules)
  printed = evening(player, seed, guest.replies())
  expect printed.ends_with(" hands.\n{onlookers_last_word(rules, printed)}")
}

// Deals afresh each card that this hand's transcript doesn't show to the whole table.
fn redeal(rules: Rules, deal: Deal, hand: Str, kept: Seat?, edit dice: Rng) -> Deal {
  if hand.contains("Showdown!") { return deal }
  loop {
    first = if kept == :first { deal.first } else { dice.between(1, rules.cards) }
    second = if kept == :second { deal.second } else { dice.between(1, rules.cards) }
    tankard = if hand.contains("It holds") { deal.tankard } else { dice.between(1, rules.cards) }
    if first == second or first == tankard or second == tankard { continue }
    if sound_alike(rules, tankard, deal.tankard) or not hand.contains("knocks on the tankard. ") {
      return Deal { first, second, tankard }
    }
  }
}

// A model of an evening, which plays its hands again with other cards in place of those that were
// never shown. Only the reminders of your own card are put back.
fn replay(player: Player, seed: Int, replies: Str, printed: Str, keeps_its_card: Bool) -> Text {
  var deck = random.stream(seed, 0), dice = random.stream(seed, 3), sharp = Sharp(player, seed)
  var purse: Purse = 0, told = """
    The cardsharp kicks out a stool for you. The game is Brim.
    Answer with a move or its first letter, ? for the rules, or q to leave.

    """
  var input = reader_of(replies), you = Seat.first
  for played, hand in hands_in(printed) {
    real = shuffle(edit deck, player.rules.cards)
    deal =
      redeal(player.rules, real, hand, if keeps_its_card { you.other() } else { none }, edit dice)
    score = play_hand(edit sharp, deal, you, edit input)
    told.add("\n--- Hand {played + 1} ---\n")
    told.add(
      take_printed()
        .replace("pour is {deal.card(you)}.", "pour is {real.card(you)}.")
        .replace("[pour {deal.card(you)},", "[pour {real.card(you)},")
    )
    if score?.won is some(count) {
      purse += count
      told.add("You're {standing(purse)}.\n")
    } else {
      told.add("\nYou leave the table {standing(purse)}, after {played} hands.\n")
      told.add(onlookers_last_word(player.rules, told))
    }

    you = you.other()
  }

  told
}

test "an evening reads the same whatever you held unseen, and whatever stayed in the tankard" (
  seed: Int,
  guest: Guest,
) {
  printed = evening(veteran, seed, guest.replies())
  expect printed == replay(veteran, seed, guest.replies(), printed, keeps_its_card: true)
}

test "an evening reads the same whatever the cardsharp held unseen, if its moves ignore that" (
  seed: Int,
  guest: Guest,
) {
  printed = evening(novice, seed, guest.replies())
  expect printed == replay(novice, seed, guest.replies(), printed, keeps_its_card: false)
}

test "under house rules, an evening reads the same whatever was unseen, and the seats alternate" (
  rules: Rules,
  seed: Int,
  guest: Guest,
) {
  is_trained = each(true, false)
  player = if is_trained { snug_veteran } else { Player.new(rules) }
  printed = evening(player, seed, guest.replies())
  expect printed == replay(player, seed, guest.replies(), printed, keeps_its_card: is_trained)
}

test "with eleven cards, a seed deals the same under any rules" (rules: Rules, seed: Int) {
  pours = [default_rules, Rules { ..rules, cards: 11 }].map(house => {
    printed = evening(Player.new(house), seed, "c\n".repeat(60))
    hands_in(printed)[..10].map(hand => hand.lines()[1].cut_last(' ').1 else "").join(" ")
  })

  expect pours[0] == pours[1]
}

test "the guests' hands end in every way, in each round and from both seats" {
  player = if each(true, false) { veteran } else { novice }
  var seen = Set<(Int, Int, Int)>()
  for seed in 0..60 {
    guest = Guest { seed, says_goodbye: true }
    for played, hand in hands_in(evening(player, seed, guest.replies())) {
      endings: List<Str> = ["You leave", "Showdown!", "You win", "You lose"]
      ending = endings.find_where(words => hand.contains(words)) else panic("every hand ends")
      round = hand.count("knocks on the tankard. ") + hand.count("It holds")
      seen.add((played % 2, round, ending))
    }
  }

  // Either player can fold in any round, or you can leave. The last can also end in a showdown.
  expect seen.size == 2 * (3 * 3 + 1)
}

test "every deal comes up" {
  (cards, count) = each((11, 990), (8, 336), (6, 120))
  var deck = random.new(1), seen = Set<(Int, Int, Int)>()
  for _ in 0..20_000 {
    deal = shuffle(edit deck, cards)
    seen.add((deal.first, deal.second, deal.tankard))
  }

  expect seen.size == count
}
