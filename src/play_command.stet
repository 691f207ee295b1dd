// The play command: deals hands between a person and the cardsharp until the person leaves.
import io
import random { Rng }
import ./brim { Betting, Card, Clue, Deal, Ending, Move, Seat, top_card }
import ./chances { certain }
import ./strategy { Sight }
import ./talk { Voice }
import ./training { Player }
import ./tree { turns }

// The cardsharp in person. It's never given a Deal, only a Sight.
type Sharp { player: read Player, dice: Rng, voice: Voice }

fn Sharp.new(player: Player, seed: i128) -> Sharp {
  Sharp { player, dice: random.stream(seed, 1), voice: Voice(random.stream(seed, 2)) }
}

// What you've won in all. The limit only leaves room to add to it.
type Purse = Int where -(1 << 62) <= it <= 1 << 62

pub fn run(player: Player, seed: i128) {
  // The deck has its own generator, so that a seed deals the same cards however they're played.
  var deck = random.stream(seed, 0), sharp = Sharp(player, seed)
  var input = io.stdin(), hands = 0, purse: Purse = 0
  Console.print("The cardsharp kicks out a stool for you. The game is Brim.")
  Console.print("Answer with a move or its first letter, ? for the rules, or q to leave.")
  loop {
    you: Seat = if hands % 2 == 0 { :first } else { :second }
    number = hands.checked_add(1) else panic("nobody plays for that long")
    Console.print("\n--- Hand {number} ---")
    won = play_hand(edit sharp, shuffle(edit deck), you, edit input) else break
    purse = Purse.of(purse + won) else panic("nobody plays for that long")
    hands = number
    Console.print("You're {standing(purse)}.")
  }

  Console.print(
    "\nYou leave the table {standing(purse)}, after {hands.with_noun("hand", "hands")}."
  )
}

fn shuffle(edit deck: Rng) -> Deal {
  var cards: List<Card> = List.filled_by(top_card, i => i + 1)
  deck.shuffle(edit cards)
  Deal { first: cards[0], second: cards[1], tankard: cards[2] }
}

// Returns the coins that you win, or none if you leave before the hand is over.
fn play_hand(edit sharp: Sharp, deal: Deal, you: Seat, edit input: io.Reader) -> Int? {
  var turn = tree.opening, announced = Clue.hidden
  Console.print("You each ante {coins(brim.ante)}. Your pour is {deal.card(you)}.")
  loop {
    betting = turns[turn].betting
    clue = betting.round.clue(deal.tankard)
    if clue != announced { Console.print(announcement(clue)) }
    announced = clue

    move = if betting.seat == you {
      try ask(betting, deal.card(you), edit input)
    } else {
      sharp.act(Sight.of(deal, turn))
    }

    match turns[turn].next[Int(move)] {
      :turn(later) => turn = later
      :ends(ending) => return settle(ending, deal, you, edit sharp.voice)
      :illegal => panic("both players only pick legal moves")
    }
  }
}

table announcement(clue: Clue) -> Text {
  :hidden           => "The tankard lies face down."
  :knock(:small)    => "The landlord knocks on the tankard. Tink! It's small, 1 to 4."
  :knock(:middling) => "The landlord knocks on the tankard. Clonk! It's middling, 5 to 7."
  :knock(:large)    => "The landlord knocks on the tankard. Boom! It's large, 8 to 11."
  :shown(tankard)   => "The tankard is turned over. It holds {tankard}."
}

fn Sharp.act(edit self, sight: Sight) -> Move {
  betting = turns[sight.turn].betting
  move = strategy.choose(@player, sight, @dice.below(certain))
  Console.print("The cardsharp {betting.word(move)}s{amount(betting, move)}.")
  if @voice.on_move(betting, sight.clue, move) is some(line) { say(line) }
  move
}

fn say(line: Str) { Console.print("    \"{line}\"") }

type Reply = move(Move) | rules | quit | unclear

// Returns none if the person leaves, or the input ends.
fn ask(betting: Betting, pour: Card, edit input: io.Reader) -> Move? {
  offers = legal_moves(betting).map(move => "{betting.word(move)}{amount(betting, move)}")
  loop {
    io.write_stdout("[pour {pour}, pot {betting.pot()}] {offers.join(", ")}? ")
    match read_reply(try input.read_line(), betting) {
      :move(move) => return move
      :rules => Console.print("\n{brim.rules_text}\n")
      :quit => return none
      :unclear => Console.print("Pick one of those moves, or ? for the rules, or q to leave.")
    }
  }
}

// Only the words on offer count, so "check" can never call a bet by mistake.
fn read_reply(line: [u8], betting: Betting) -> Reply {
  typed = line.utf8_lossy().trim().lower_ascii()
  for move in legal_moves(betting) {
    word = betting.word(move)
    if typed == word or typed == word.first_bytes(1) { return :move(move) }
  }

  match typed {
    "?" | "help" | "rules" => :rules
    "q" | "quit" => :quit
    else => :unclear
  }
}

fn legal_moves(betting: Betting) -> List<Move> { Move.all.filter(move => betting.allows(move)) }

// Returns the coins that a move costs, as they are written after its word.
fn amount(betting: Betting, move: Move) -> Text {
  cost = betting.cost(move)
  if cost == 0 { return "" }
  if move is :raise and betting.owed() > 0 { " to {cost}" } else { " {cost}" }
}

// Announces the result, and returns what you win. A folded hand is never shown.
fn settle(ending: Ending, deal: Deal, you: Seat, edit voice: Voice) -> Int {
  if ending is :showdown(_) {
    yours = pour_text(deal.card(you), deal.tankard)
    theirs = pour_text(deal.card(you.other()), deal.tankard)
    Console.print("Showdown! Your {yours}. The cardsharp's {theirs}.")
  }

  won = ending.winnings(deal, you)
  Console.print(if won > 0 { "You win {coins(won)}." } else { "You lose {coins(-won)}." })
  match ending {
    :showdown(_) => say(voice.on_showdown(won < 0, deal.card(you.other()) > deal.tankard))
    :folded(quitter, _) => if quitter == you { say(voice.on_your_fold()) }
  }

  won
}

fn pour_text(pour: Card, tankard: Card) -> Text {
  if pour > tankard { "{pour} spills" } else { "{pour} fits" }
}

fn standing(purse: Purse) -> Text {
  if purse == 0 { return "even" }
  "{coins(purse.abs())} {if purse > 0 { "up" } else { "down" }}"
}

fn coins(count: Int) -> Text { count.with_noun("coin", "coins") }
