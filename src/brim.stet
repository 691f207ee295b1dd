// The rules of Brim, a bluffing game for two. `rules_text` has them in a player's words.
must only panic explicitly

pub const rules_text = """
  BRIM, a game for two liars

  There are eleven cards, numbered 1 to 11. Each player is dealt one: that is
  their pour. A third lies face down: that is the tankard.

  The bigger pour wins, unless it is bigger than the tankard and spills. If
  both spill, the smaller one wins. So the best pour is just under the brim.

  Each player antes 1 coin, and there are three rounds of betting:

    1. Blind. Bets are 1 coin.
    2. The landlord knocks on the tankard, and says whether it is
       small (1-4), middling (5-7) or large (8-11). Bets are 2 coins.
    3. The tankard is turned over. Bets are 4 coins.

  The same player speaks first in all three, and a round allows one bet and one
  raise. Check or bet, and when you face a bet, fold, call or raise.
  """

pub const top_card = 11
pub const ante = 1
const max_bets = 2  // A round allows a bet and a raise.

pub type Card = Int where 1 <= it <= top_card

// The most that a house may ask.
const max_ante = 10
const max_bet = 20

// What one player has put in the pot.
pub const max_stake = max_ante + 3 * max_bets * max_bet
pub const max_standard_stake = 15
pub type Stake = Int where ante <= it <= max_stake

pub type Seat = first | second

pub fn Seat.other(self) -> Seat {
  if self is :first { :second } else { :first }
}

pub data Deal { first: Card, second: Card, tankard: Card }
  where first != second, first != tankard, second != tankard

pub fn Deal.card(self, seat: Seat) -> Card {
  if seat is :first { @first } else { @second }
}

pub fn beats(pour: Card, rival: Card, tankard: Card) -> Bool {
  if max(pour, rival) > tankard { pour < rival } else { pour > rival }
}

// A showdown always has exactly one winner, and a spilled pour never beats one that fits.
pub proof fn showdowns_are_fair(deal: Deal) {
  claim beats(deal.first, deal.second, deal.tankard) != beats(deal.second, deal.first, deal.tankard)
  claim if deal.first < deal.tankard < deal.second { beats(deal.first, deal.second, deal.tankard) }
}

pub table Round | bet: Int {
  blind         | 1
  knocked       | 2
  turned        | 4
}

pub type Knock = small | middling | large

table knock(tankard: Card) -> Knock {
  1..=4 => :small
  5..=7 => :middling
  else  => :large
}

// What the whole table knows about the tankard.
pub type Clue = hidden | knock(Knock) | shown(Card)

pub fn Round.clue(self, tankard: Card) -> Clue {
  match self {
    :blind => :hidden
    :knocked => :knock(knock(tankard))
    :turned => :shown(tankard)
  }
}

// With no bet to face, a call is a check and a raise is a bet.
pub type Move = fold | call | raise

type BetCount = Int where 0 <= it <= max_bets

// A hand in which `seat` is to move. `bets` counts each round's bets and raises.
pub type Betting { pub readonly round: Round, pub readonly seat: Seat, bets: [BetCount; 3] }

// The loser of a hand pays the winner `Stake` coins.
pub type Ending = folded(Seat, Stake) | showdown(Stake)

pub type Outcome = goes_on(Betting) | ends(Ending)

pub fn Betting.new() -> Betting { Betting { round: :blind, seat: :first, bets: [0, 0, 0] } }

// Returns what it costs to call.
pub fn Betting.owed(self) -> Int {
  if @bets[Int(@round)] > 0 { @round.bet } else { 0 }
}

// Returns the larger of the two players' stakes.
fn Betting.stake(self) -> Stake {
  ante + @bets[0] * Round.blind.bet + @bets[1] * Round.knocked.bet + @bets[2] * Round.turned.bet
}

pub fn Betting.pot(self) -> Int { 2 * @stake() - @owed() }

pub fn Betting.allows(self, move: Move) -> Bool {
  match move {
    :fold => @owed() > 0
    :call => true
    :raise => @bets[Int(@round)] < max_bets
  }
}

// Returns what players call this move here.
pub fn Betting.word(self, move: Move) -> Str {
  match move {
    :fold => "fold"
    :call => if @owed() > 0 { "call" } else { "check" }
    :raise => if @owed() > 0 { "raise" } else { "bet" }
  }
}

// Returns the coins that this move puts in the pot.
pub fn Betting.cost(self, move: Move) -> Int {
  match move {
    :fold => 0
    :call => @owed()
    :raise => @owed() + @round.bet
  }
}

pub fn Betting.after(self, move: Move) -> Outcome {
  require @allows(move)

  match move {
    :fold => :ends(:folded(@seat, @stake() - @owed()))
    :call if @owed() == 0 and @seat is :first => :goes_on(Betting { ..self, seat: :second })
    :call => match @round {
      :blind => :goes_on(Betting { ..self, round: :knocked, seat: :first })
      :knocked => :goes_on(Betting { ..self, round: :turned, seat: :first })
      :turned => :ends(:showdown(@stake()))
    }
    :raise => {
      var bets = @bets
      bets[Int(@round)] += 1
      :goes_on(Betting { ..self, seat: @seat.other(), bets })
    }
  }
}

// Returns the coins that this seat wins, which are negative for a loss.
pub fn Ending.winnings(self, deal: Deal, seat: Seat) -> Int {
  match self {
    :folded(quitter, stake) => if quitter == seat { -stake } else { stake }
    :showdown(stake) => {
      if beats(deal.card(seat), deal.card(seat.other()), deal.tankard) { stake } else { -stake }
    }
  }
}

// What one player wins, the other loses.
pub proof fn no_coin_goes_missing(ending: Ending, deal: Deal) {
  claim ending.winnings(deal, :first) + ending.winnings(deal, :second) == 0
}
