// The command line of the tavern cardsharp.
must only panic explicitly

import cli
import cores
import io
import ./brim
import ./play_command
import ./save
import ./train_command
import ./training { Count }

// No file is written or removed except by saving a player.
claim never uses files except [files.read, save.store]

// Learns the bluffing game Brim, and then deals you in.
data Options { command: Command }

type Command =
  | rules(save: cli.File?)        // explain the game, by SAVE's rules if it's given
  | train(save: cli.File, Train)  // train a player, going on from SAVE if it exists
  | play(save: cli.File, Play)    // play against the player in SAVE

type Threads = Int where it >= 1, "has to be at least 1"

data Train {
  iterations: Count = 1000,  // train until the player has had N iterations in all
  threads: Threads?,         // divide the deals among N threads (default: one for each core)
}

data Play {
  seed: Int?,  // repeat an evening: the same N deals the same cards
}

Options is cli.Cli { command as "COMMAND" }

Train is cli.Cli {
  iterations as "-n --iterations N", threads as "-t --threads N"
}

fn run(command: Command) {
  match command {
    :rules(none) => Console.print(brim.standard.explained())
    :rules(some(file)) => Console.print(save.load(file.path()).rules.explained())
    :train(file, train) => {
      train_command.run(file.path(), train.iterations, train.threads else cores.count())
    }
    :play(file, play) => play_command.run(save.load(file.path()), play.seed else fresh_seed())
  }
}

fn fresh_seed() -> i128 { Random.bytes(8).load_le64(0) }

fn main() -> u8 {
  options = cli.read<Options>("cardsharp") catch e { return cli.report(e) }
  run(options.command) catch e {
    return match e {
      io.Error(error) => io.report(1, "cardsharp: {error}")
      save.Unusable(problem) => io.report(1, "cardsharp: can't use that file: {problem.message}")
      save.OtherRules(other) =>
        io.report(1, "cardsharp: that save has other rules: {other.rules.as_options()}")
      train_command.AlreadyPast(past) => {
        io.report(1, "cardsharp: that save has already had {past.iterations} iterations")
      }
    }
  }

  0
}
