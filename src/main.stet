// The command line of the tavern cardsharp.
must only panic explicitly

import cli
import cores
import io
import ./balance
import ./brim
import ./house
import ./play_command
import ./save
import ./train_command
import ./training { Count }

// No file is written or removed except by saving a player.
claim never uses files except [files.read, save.store]

// Learns the bluffing game Brim, and then deals you in.
data Options { command: Command }

type Command =
  | rules(save: cli.File?)        // explain the game, by SAVE's rules if it's given
  | train(save: cli.File, Train)  // train a player, going on from SAVE if it exists
  | play(save: cli.File, Play)    // play against the player in SAVE
  | balance(save: cli.File)       // measure the game as the player in SAVE plays it

type Threads = Int where it >= 1, "has to be at least 1"

data Train {
  iterations: Count = 1000,  // train until the player has had N iterations in all
  threads: Threads?,  // divide the deals among N threads (default: one for each core)
  cards: brim.DeckSize?,  // deal from 1 to N, for N from 6 to 11 (default: the save's, or 11)
  ante: brim.Ante?,  // ante N coins, from 1 to 10 (default: the save's, or 1)
  bets: Text?,  // each round's bet, from 1 to 20 (default: the save's, or 1,2,4)
  knock: Text?,  // small is up to X, and middling up to Y (default: the save's, or thirds)
}

data Play {
  seed: Int?,  // repeat an evening: the same N deals the same cards
}

Options is cli.Cli { command as "COMMAND" }

Train is cli.Cli {
  iterations as "-n --iterations N",
  threads as "-t --threads N",
  bets as "--bets A,B,C",
  knock as "--knock X,Y"
}

fn run(command: Command) {
  claim if command is not :train(_, _) { save.store never called }

  match command {
    :rules(none) => Console.print(brim.default_rules.explained())
    :rules(some(file)) => Console.print(save.load(file.path()).rules.explained())
    :train(file, train) => {
      request = house.Request.read(train.cards, train.ante, train.bets, train.knock)
      train_command.run(file.path(), request, train.iterations, train.threads else cores.count())
    }
    :play(file, play) => play_command.run(save.load(file.path()), play.seed else fresh_seed())
    :balance(file) => Console.print(balance.report(save.load(file.path())))
  }
}

fn fresh_seed() -> i128 { Random.bytes(8).load_le64(0) }

fn main() -> u8 {
  options = cli.read<Options>("cardsharp") catch e { return cli.report(e) }
  run(options.command) catch e {
    return match e {
      house.BadOption(bad) => cli.report(cli.invalid("cardsharp", bad.message))
      io.Error(error) => io.report(1, "cardsharp: {error}")
      save.Unusable(problem) => io.report(1, "cardsharp: can't use that file: {problem.message}")
      save.OtherRules(other) =>
        io.report(1, "cardsharp: that save has other rules: {other.rules.as_options()}")
      train_command.AlreadyPast(past) => {
        io.report(1, "cardsharp: that save has already had {past.iterations} iterations")
      }
    }
  }

  0
}
