// The command line of the tavern cardsharp.
import cli
import ./brim

// Learns the bluffing game Brim, and then deals you in.
data Options { command: Command }

type Command =
  | rules  // explain the game

Options is cli.Cli { command as "COMMAND" }

fn main() -> u8 {
  options = cli.read<Options>("cardsharp") catch e { return cli.report(e) }
  match options.command {
    :rules => Console.print(brim.rules_text)
  }

  0
}
