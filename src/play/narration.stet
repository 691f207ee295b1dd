// What's printed at the table, other than the prompt. Each function is given only what it tells of,
// so one that isn't given a card can't give it away.
import ../bluffs { Bluffs }
import ../brim { Betting, Card, Clue, Deal, Knock, Move, Rules, Seat, coins, max_stake }
import ../talk

// What you've won in all. The limit only leaves room to add to it.
pub type Purse = Int where -(1 << 62) <= it <= 1 << 62

pub fn greet() {
  Console.print("The cardsharp kicks out a stool for you. The game is Brim.")
  Console.print("Answer with a move or its first letter, ? for the rules, or q to leave.")
}

pub fn announce_number(number: Int) { Console.print("\n--- Hand {number} ---") }

pub fn announce_standing(purse: Purse) { Console.print("You're {standing(purse)}.") }

pub fn see_off(purse: Purse, hands: Int, counted: Bluffs) {
  Console.print(
    "\nYou leave the table {standing(purse)}, after {hands.with_noun("hand", "hands")}."
  )
  if talk.last_word(counted) is some(line) { say(line) }
}

pub fn standing(purse: Purse) -> Text {
  if purse == 0 { return "even" }
  "{coins(purse.abs())} {if purse > 0 { "up" } else { "down" }}"
}

pub fn announce_hand(rules: Rules, pour: Card) {
  Console.print("You each ante {coins(rules.ante)}. Your pour is {pour}.")
}

pub fn announce_clue(rules: Rules, clue: Clue) { Console.print(clue_text(rules, clue)) }

fn clue_text(rules: Rules, clue: Clue) -> Text {
  match clue {
    :hidden => "The tankard lies face down."
    :knock(knock) => {
      (low, high) = rules.span(knock)
      "The landlord knocks on the tankard. {sound(knock)}! It's {knock.name}, {low} to {high}."
    }
    :shown(tankard) => "The tankard is turned over. It holds {tankard}."
  }
}

table sound(knock: Knock) -> Str {
  :small    => "Tink"
  :middling => "Clonk"
  :large    => "Boom"
}

pub fn announce_move(rules: Rules, betting: Betting, move: Move) {
  Console.print("The cardsharp {betting.word(move)}s{amount(rules, betting, move)}.")
}

// Returns the coins that a move costs, as they are written after its word.
pub fn amount(rules: Rules, betting: Betting, move: Move) -> Text {
  cost = betting.cost(rules, move)
  if cost == 0 { return "" }
  if move is :raise and betting.faces_bet() { " to {cost}" } else { " {cost}" }
}

pub fn announce_showdown(deal: Deal, you: Seat) {
  yours = pour_text(deal.card(you), deal.tankard)
  theirs = pour_text(deal.card(you.other()), deal.tankard)
  Console.print("Showdown! Your {yours}. The cardsharp's {theirs}.")
}

fn pour_text(pour: Card, tankard: Card) -> Text {
  if pour > tankard { "{pour} spills" } else { "{pour} fits" }
}

// What you win from one hand, which is negative for a loss.
pub type Winnings = Int where -max_stake <= it <= max_stake

pub fn announce_winnings(won: Winnings) {
  Console.print(if won > 0 { "You win {coins(won)}." } else { "You lose {coins(-won)}." })
}

// Prints a line of the cardsharp's talk.
pub fn say(line: Str) { Console.print("    \"{line}\"") }
