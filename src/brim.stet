// The rules of Brim, a bluffing game for two. `Rules.explained` has them in a player's words.
must only panic explicitly

pub fn Rules.explained(self) -> Text {
  (small, middling, large) = (@span_text(:small), @span_text(:middling), @span_text(:large))
  """
    BRIM, a game for two liars

    There are {in_words(@cards)} cards, numbered 1 to {@cards}. Each player is dealt one: that is
    their pour. A third lies face down: that is the tankard.

    The bigger pour wins, unless it is bigger than the tankard and spills. If
    both spill, the smaller one wins. So the best pour is just under the brim.

    Each player antes {coins(@ante)}, and there are three rounds of betting:

      1. Blind. Bets are {coins(@bet(:blind))}.
      2. The landlord knocks on the tankard, and says whether it is
         small ({small}), middling ({middling}) or large ({large}). Bets are {coins(@bet(:knocked))}.
      3. The tankard is turned over. Bets are {coins(@bet(:turned))}.

    The same player speaks first in all three, and a round allows one bet and one
    raise. Check or bet, and when you face a bet, fold, call or raise.
    """
}

fn Rules.span_text(self, knock: Knock) -> Text {
  (low, high) = @span(knock)
  "{low}-{high}"
}

table in_words(cards: DeckSize) -> Str {
  6  => "six"
  7  => "seven"
  8  => "eight"
  9  => "nine"
  10 => "ten"
  11 => "eleven"
}

pub fn coins(count: Int) -> Text { count.with_noun("coin", "coins") }

pub const top_card = 11  // This is in the largest deck.
const max_bets = 2       // A round allows a bet and a raise.

pub type Card = Int where 1 <= it <= top_card

// The most that a house may ask.
const max_ante = 10
const max_bet = 20

// What one player has put in the pot.
pub const max_stake = max_ante + 3 * max_bets * max_bet
pub type Stake = Int where 1 <= it <= max_stake

pub type DeckSize = Int where 6 <= it <= top_card, "has to be from 6 to 11"
pub type Ante = Int where 1 <= it <= max_ante, "has to be from 1 to 10"
pub type Bet = Int where 1 <= it <= max_bet

// The largest tankard of each of these sizes. Every size has at least two cards.
pub data Sizes { small: Card, middling: Card } where 2 <= small, small + 2 <= middling

// What a house may choose. The deck is 1 to `cards`, and `bets` has each round's bet.
pub data Rules { cards: DeckSize, ante: Ante, bets: [Bet; 3], knock: Sizes }
  where knock.middling + 2 <= cards

// Returns the options of `train` that would choose these rules.
pub fn Rules.as_options(self) -> LogLine {
  bets: LogLine = "{@bets[0]},{@bets[1]},{@bets[2]}"
  "--cards {@cards} --ante {@ante} --bets {bets} --knock {@knock.small},{@knock.middling}"
}

pub const default_rules = Rules {
  cards: 11,
  ante: 1,
  bets: [1, 2, 4],
  knock: Sizes { small: 4, middling: 7 },
}

pub const max_default_stake: Int = default_rules.stake([max_bets; 3])

pub type Seat = first | second

pub fn Seat.other(self) -> Seat {
  if self is :first { :second } else { :first }
}

pub data Deal { first: Card, second: Card, tankard: Card }
  where first != second, first != tankard, second != tankard

pub fn Rules.deal_count(self) -> Int { @cards * (@cards - 1) * (@cards - 2) }

pub fn Deal.card(self, seat: Seat) -> Card {
  if seat is :first { @first } else { @second }
}

pub fn beats(pour: Card, rival: Card, tankard: Card) -> Bool {
  if max(pour, rival) > tankard { pour < rival } else { pour > rival }
}

// A showdown always has exactly one winner, and a spilled pour never beats one that fits.
pub proof fn showdowns_are_fair(deal: Deal) {
  claim beats(deal.first, deal.second, deal.tankard) != beats(deal.second, deal.first, deal.tankard)
  claim if deal.first < deal.tankard < deal.second { beats(deal.first, deal.second, deal.tankard) }
}

pub type Round = blind | knocked | turned

pub fn Rules.bet(self, round: Round) -> Bet { @bets[Int(round)] }

pub type Knock = small | middling | large

fn Sizes.of(self, tankard: Card) -> Knock {
  if tankard <= @small { :small } else if tankard <= @middling { :middling } else { :large }
}

// Returns the smallest and the largest tankard that give this knock.
pub fn Rules.span(self, knock: Knock) -> (Card, Card) {
  claim result.0 < result.1 <= @cards
  claim every tankard in 1..=@cards {
    (@knock.of(tankard) == knock) == (result.0 <= tankard <= result.1)
  }

  match knock {
    :small => (1, @knock.small)
    :middling => (@knock.small + 1, @knock.middling)
    :large => (@knock.middling + 1, @cards)
  }
}

// What the whole table knows about the tankard.
pub type Clue = hidden | knock(Knock) | shown(Card)

pub fn Rules.clue(self, round: Round, tankard: Card) -> Clue {
  match round {
    :blind => :hidden
    :knocked => :knock(@knock.of(tankard))
    :turned => :shown(tankard)
  }
}

// With no bet to face, a call is a check and a raise is a bet.
pub type Move = fold | call | raise

type BetCount = Int where 0 <= it <= max_bets

// Counts each round's bets and raises.
type BetCounts = [BetCount; 3]

// Returns what a player has put in the pot, once they've paid for these bets.
pub fn Rules.stake(self, paid: BetCounts) -> Stake {
  @ante + paid[0] * @bets[0] + paid[1] * @bets[1] + paid[2] * @bets[2]
}

// A hand in which `seat` is to move. It counts no coins, so it's the same under all house rules.
pub type Betting { pub readonly round: Round, pub readonly seat: Seat, bets: BetCounts }

// The winner of a hand takes the loser's ante, and the bets that the loser has paid for.
pub type Ending = folded(Seat, BetCounts) | showdown(BetCounts)

pub type Outcome = goes_on(Betting) | ends(Ending)

pub fn Betting.new() -> Betting { Betting { round: :blind, seat: :first, bets: [0, 0, 0] } }

pub fn Betting.faces_bet(self) -> Bool { @bets[Int(@round)] > 0 }

// Returns what it costs to call.
fn Betting.owed(self, rules: Rules) -> Int {
  if @faces_bet() { rules.bet(@round) } else { 0 }
}

pub fn Betting.pot(self, rules: Rules) -> Int { 2 * rules.stake(@bets) - @owed(rules) }

pub fn Betting.allows(self, move: Move) -> Bool {
  match move {
    :fold => @faces_bet()
    :call => true
    :raise => @bets[Int(@round)] < max_bets
  }
}

// Returns what players call this move here.
pub fn Betting.word(self, move: Move) -> Str {
  match move {
    :fold => "fold"
    :call => if @faces_bet() { "call" } else { "check" }
    :raise => if @faces_bet() { "raise" } else { "bet" }
  }
}

// Returns the coins that this move puts in the pot.
pub fn Betting.cost(self, rules: Rules, move: Move) -> Int {
  match move {
    :fold => 0
    :call => @owed(rules)
    :raise => @owed(rules) + rules.bet(@round)
  }
}

pub fn Betting.after(self, move: Move) -> Outcome {
  require @allows(move)

  match move {
    :fold => {
      var paid = @bets
      paid[Int(@round)] -= 1
      :ends(:folded(@seat, paid))
    }
    :call if not @faces_bet() and @seat is :first => :goes_on(Betting { ..self, seat: :second })
    :call => match @round {
      :blind => :goes_on(Betting { ..self, round: :knocked, seat: :first })
      :knocked => :goes_on(Betting { ..self, round: :turned, seat: :first })
      :turned => :ends(:showdown(@bets))
    }
    :raise => {
      var bets = @bets
      bets[Int(@round)] += 1
      :goes_on(Betting { ..self, seat: @seat.other(), bets })
    }
  }
}

// Returns the coins that change hands.
pub fn Ending.stake(self, rules: Rules) -> Stake {
  match self {
    :folded(_, paid) | :showdown(paid) => rules.stake(paid)
  }
}

// Returns the coins that this seat wins, which are negative for a loss.
pub fn Ending.winnings(self, rules: Rules, deal: Deal, seat: Seat) -> Int {
  stake = @stake(rules)
  match self {
    :folded(quitter, _) => if quitter == seat { -stake } else { stake }
    :showdown(_) => {
      if beats(deal.card(seat), deal.card(seat.other()), deal.tankard) { stake } else { -stake }
    }
  }
}

// What one player wins, the other loses.
pub proof fn no_coin_goes_missing(rules: Rules, ending: Ending, deal: Deal) {
  claim ending.winnings(rules, deal, :first) + ending.winnings(rules, deal, :second) == 0
}
