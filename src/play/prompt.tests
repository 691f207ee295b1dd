import ../brim { default_rules }
import ../sample_rules
import ../tree { TurnId, turns }

with prompt

test "only the moves on offer are understood" {
  opening = Betting.new()
  :goes_on(facing_bet) = opening.after(:raise) else panic("a bet doesn't end the hand")
  expect read_reply(default_rules, each("c", "check", " CHECK "), opening) == :move(:call)
  expect read_reply(default_rules, each("b", "bet"), opening) == :move(:raise)
  expect read_reply(default_rules, each("f", "call", "raise", ""), opening) == :unclear
  expect read_reply(default_rules, "f", facing_bet) == :move(:fold)
  expect read_reply(default_rules, each("check", "b"), facing_bet) == :unclear
  expect read_reply(default_rules, [0xff], opening) == :unclear
  expect read_reply(default_rules, "?", opening) == :rules
    and read_reply(default_rules, "q", opening) == :quit
}

// Gives one prompt this input, and returns the move that's taken and what was printed.
fn answer(rules: Rules, betting: Betting, typed: Str) -> (Move?, Text) {
  var input = reader_of(typed)
  move = ask(rules, betting, 7, edit input)
  (move, take_printed())
}

fn prompt_at(rules: Rules, betting: Betting) -> Text { answer(rules, betting, "").1 }

// Reads the offers off a prompt, as a person would.
fn offers_in(prompt: Str) -> List<Str> {
  offers = prompt.cut_text("] ").1 else panic("a prompt starts with the pour and the pot")
  offers.trim_suffix("? ").split_text(", ")
}

test "whatever a prompt offers can be typed back, and stakes the amount that it names" {
  rules = each(default_rules, sample_rules.snug, sample_rules.dearest)
  for turn in turns {
    betting = turn.betting
    prompt = prompt_at(rules, betting)
    var moves = List<Move>()
    for offered in offers_in(prompt) {
      (taken, printed) = answer(rules, betting, offered)
      expect printed == prompt
      expect taken == answer(rules, betting, offered.first_bytes(1)).0

      move = taken else panic("an offer's letter is a move")
      named = offered.words().filter_map(word => word.to_int())
      expect betting.cost(rules, move) == named.sum()
      moves.push(move)
    }

    expect moves == Move.all.filter(move => betting.allows(move))
  }
}

// Returns an offer's words, and all that can be made of them by stopping short, or by dropping,
// changing or adding one.
fn near_misses(offered: Str) -> List<List<Str>> {
  others = "fold check call bet raise to f c b r 0 1 2 4 8 02 +2 -2 12 21 2.0 coins , q"
  words = offered.words().list()
  var found = List<List<Str>>()
  for at in 0..=words.size {
    (before, rest, after) = (words[..at], words[at..], words[min(at + 1, words.size)..])
    found.extend([copy before, before + after])
    for other in others.words() {
      found.extend([before + [other] + after, before + [other] + rest])
    }
  }

  found
}

table Gap | text: Str {
  space   | " "
  spaces  | "   "
  tab     | "\t"
  mixed   | "\t \t\t "
}

test "a reply is a move only if it's an offer, its word or its letter, however it's spaced" (
  turn: TurnId,
  gap: Gap,
  margin: Gap?,
  is_upper: Bool,
  house: Rules,
) {
  rules = if each(true, false) { default_rules } else { house }
  betting = turns[turn].betting
  prompt = prompt_at(rules, betting)
  offers = offers_in(prompt)
  refusal = "{prompt}Pick one of those moves, or ? for the rules, or q to leave.\n{prompt}"
  edge = margin?.text else ""
  for words in offers.flat_map(offered => near_misses(offered)) {
    reply = words.join(" ")
    spaced = "{edge}{words.join(gap.text)}{edge}\n"
    answered = answer(rules, betting, if is_upper { spaced.upper_ascii() } else { spaced })
    if reply == "q" {
      expect answered == (none, prompt)
    } else if offers.any(whole => [whole, whole.cut(' ').0, whole.first_bytes(1)].has(reply)) {
      expect answered == answer(rules, betting, reply.first_bytes(1))
    } else {
      expect answered == (none, refusal)
    }
  }
}

test "any blank may be at a reply's ends, but only spaces and tabs part its words" {
  expect read_reply(default_rules, "\r\u{c} bet 1\u{c}\r", Betting.new()) == :move(:raise)
  gap = each("", "\r", "\u{b}", "\u{c}", "\u{a0}")
  expect read_reply(default_rules, "bet{gap}1", Betting.new()) == :unclear
}
