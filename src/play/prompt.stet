// Asks for your move, and reads your reply.
import io
import ../brim { Betting, Card, Move, Rules }
import ./narration

type Reply = move(Move) | rules | quit | unclear

// Returns none if the person leaves, or the input ends.
pub fn ask(rules: Rules, betting: Betting, pour: Card, edit input: io.Reader) -> Move? {
  claim if succeeds and result is some(move) { betting.allows(move) }

  offers = legal_moves(betting).map(move => offer(rules, betting, move))
  loop {
    io.write_stdout("[pour {pour}, pot {betting.pot(rules)}] {offers.join(", ")}? ")
    match read_reply(rules, try input.read_line(), betting) {
      :move(move) => return move
      :rules => Console.print("\n{rules.explained()}\n")
      :quit => return none
      :unclear => Console.print("Pick one of those moves, or ? for the rules, or q to leave.")
    }
  }
}

// Only the words and amounts on offer count, so "check" can never call a bet by mistake.
fn read_reply(rules: Rules, line: [u8], betting: Betting) -> Reply {
  typed = single_spaced(line.trim()).utf8_lossy().lower_ascii()
  for move in legal_moves(betting) {
    word = betting.word(move)
    if typed == word or typed == word.first_bytes(1) or typed == offer(rules, betting, move) {
      return :move(move)
    }
  }

  match typed {
    "?" | "help" | "rules" => :rules
    "q" | "quit" => :quit
    else => :unclear
  }
}

// Makes each run of spaces and tabs one space. `words` would split at other blanks too.
fn single_spaced(line: [u8]) -> List<u8> {
  var spaced = List<u8>()
  for byte in line {
    if byte is not ' ' | '\t' {
      spaced.push(byte)
    } else if spaced.last() != ' ' {
      spaced.push(' ')
    }
  }

  spaced
}

fn legal_moves(betting: Betting) -> List<Move> { Move.all.filter(move => betting.allows(move)) }

fn offer(rules: Rules, betting: Betting, move: Move) -> Text {
  "{betting.word(move)}{narration.amount(rules, betting, move)}"
}
