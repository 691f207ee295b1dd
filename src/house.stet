// The house rules that a command line asks for.
must only panic explicitly

import ./brim { Ante, Bet, Card, DeckSize, Rules, Sizes, default_rules }

// An option that was left out is none. Any request could start a new save.
pub data Request { cards: DeckSize?, ante: Ante?, bets: [Bet; 3]?, knock: Sizes? }
  where suits_deck(knock, cards)

fn suits_deck(knock: Sizes?, cards: DeckSize?) -> Bool {
  sizes = knock else return true
  sizes.middling + 2 <= (cards else default_rules.cards)
}

pub table BadOption | message: LogLine {
  bets              | "--bets has to be three whole numbers from 1 to 20, such as 1,2,4"
  knock             | "--knock has to be two whole numbers, X,Y, that leave each size at least two cards"
}

pub fn Request.read(cards: DeckSize?, ante: Ante?, bets: Text?, knock: Text?) -> Request {
  var amounts: [Bet; 3]? = none, sizes: Sizes? = none
  if bets is some(text) { amounts = read_bets(text) else fail BadOption.bets }
  if knock is some(text) { sizes = read_sizes(text) else fail BadOption.knock }
  if not suits_deck(sizes, cards) { fail BadOption.knock }
  Request { cards, ante, bets: amounts, knock: sizes }
}

fn read_bets(text: Str) -> [Bet; 3]? {
  [some(blind), some(knocked), some(turned)] = numbers_in(text) else return none
  [try Bet.of(blind), try Bet.of(knocked), try Bet.of(turned)]
}

fn read_sizes(text: Str) -> Sizes? {
  [some(first), some(second)] = numbers_in(text) else return none
  (small, middling) = (try Card.of(first), try Card.of(second))
  if 2 <= small and small + 2 <= middling { Sizes { small, middling } } else { none }
}

fn numbers_in(text: Str) -> List<Int?> { text.split(',').map(part => part.to_int()) }

// Returns the rules for a new save, in which what was left out takes its default.
pub fn Request.with_defaults(self) -> Rules {
  claim @allows(result)
  claim if @allows(default_rules) { result == default_rules }

  cards = @cards else default_rules.cards
  knock = @knock else thirds(cards)
  Rules { cards, ante: @ante else default_rules.ante, bets: @bets else default_rules.bets, knock }
}

// Small and large each get a third of the deck, rounded to the nearest.
fn thirds(cards: DeckSize) -> Sizes {
  claim (3 * result.small - cards).abs() <= 1 and cards - result.middling == result.small

  third = (cards + 1) / 3
  Sizes { small: third, middling: cards - third }
}

// Whether these rules have every value that was given.
pub fn Request.allows(self, rules: Rules) -> Bool {
  (@cards is none or @cards == rules.cards)
    and (@ante is none or @ante == rules.ante)
    and (@bets is none or @bets == rules.bets)
    and (@knock is none or @knock == rules.knock)
}
