// These tests run the real main on a simulated machine.
import tasks
import server/scenarios {
  CommandResult, check_all_or_nothing, read_file, read_file_bytes, run_command, write_file,
}
import ./sample_players { plainly_trained }
import ./sample_rules

fn with_tool(scene: fn()) { scenarios.run(main, autostart: false, scene) }

fn succeed(arguments: Str) -> Text {
  result = run_command(arguments)
  expect result.exit_code == 0 and result.stderr == ""
  result.stdout
}

fn refusal(message: Str) -> CommandResult {
  CommandResult { exit_code: 1, stderr: "cardsharp: {message}\n" }
}

const default_rules_text: [u8] = embed "../test/transcripts/rules.txt"

test "the rules command explains the game, and only known commands are taken" with scenarios {
  with_tool(() => {
    expect run_command("rules") == CommandResult { stdout: default_rules_text.utf8_lossy() }
    expect run_command("--help").stdout.contains("usage")
    expect run_command("cheat").exit_code == 2
  })
}

test "the rules command explains the game with a save's own numbers" with scenarios {
  expected = default_rules_text.utf8_lossy()
    .replace("eleven cards, numbered 1 to 11", "eight cards, numbered 1 to 8")
    .replace("antes 1 coin", "antes 3 coins")
    .replace("Bets are 1 coin", "Bets are 5 coins")
    .replace("Bets are 2 coins", "Bets are 1 coin")
    .replace("Bets are 4 coins", "Bets are 20 coins")
    .replace("(1-4), middling (5-7) or large (8-11)", "(1-2), middling (3-6) or large (7-8)")
  with_tool(() => {
    write_file("s", save.encode(training.Player.new(sample_rules.snug)))
    expect succeed("rules s") == expected
  })
}

test "training reports as it goes" with scenarios {
  expected = """
    iterations  coins a hand that a perfect opponent wins
             0  2.87791
            10  1.75353
            20  0.75103
            25  0.48695
    Saved. Its fingerprint is f965d8e4c3377b9a.

    """
  with_tool(() => { expect succeed("train s -n 25") == expected })
}

test "no iterations at all make a save that balance can measure" with scenarios {
  reported = """
    iterations  coins a hand that a perfect opponent wins
             0  2.87791
    Saved. Its fingerprint is 5d24a48ed6df439f.

    """
  measured = """
    Rules: --cards 11 --ante 1 --bets 1,2,4 --knock 4,7
    Iterations: 0
    A perfect opponent wins: 2.87791
    The first seat wins: -0.01499
    Showdowns: 24.4%
    Bluffs: 50.0%

    """
  with_tool(() => {
    expect succeed("train s -n 0") == reported
    expect succeed("balance s") == measured
  })
}

test "a resumed save is the same file as one trained straight through" with scenarios {
  with_tool(() => {
    _ = succeed("train straight -n 23 -t 1")
    for arguments in ["-n 0", "-n 7 -t 3", "-n 7", "-n 12 -t 200", "-n 23 -t 2"] {
      _ = succeed("train resumed {arguments}")
    }

    expect read_file_bytes("straight") is not none
    expect read_file_bytes("resumed") == read_file_bytes("straight")
  })
}

test "training leaves alone a file that it can't go on from" with scenarios {
  with_tool(() => {
    write_file("diary", "dear diary")
    expect run_command("train diary")
      == refusal("can't use that file: it isn't a save from this version of cardsharp")
    expect read_file("diary") == "dear diary"

    huge = List.filled((4 << 20) + 1, u8(7))
    write_file("film", huge)
    expect run_command("train film")
      == refusal("can't use that file: it isn't a save from this version of cardsharp")
    expect read_file_bytes("film") == huge

    write_file("torn", "cardsharp 1\nabc")
    expect run_command("train torn") == refusal("can't use that file: the save is damaged")
    expect read_file("torn") == "cardsharp 1\nabc"

    write_file("torn", "housebrim 1\nabc")
    expect run_command("train torn --cards 8")
      == refusal("can't use that file: the save is damaged")
    expect read_file("torn") == "housebrim 1\nabc"

    _ = succeed("train s -n 3")
    before = read_file_bytes("s")
    expect run_command("train s -n 2") == refusal("that save has already had 3 iterations")
    expect read_file_bytes("s") == before
  })
}

test "numbers out of range are refused" with scenarios {
  with_tool(() => {
    for option in ["-n -1", "-n many", "-t 0"] {
      expect run_command("train s {option}").exit_code == 2
    }

    expect read_file_bytes("s") is none
  })
}

test "whatever fails, the save is the old one or the new one" with scenarios {
  with_tool(() => {
    _ = succeed("train s -n 1")
    check_all_or_nothing("train s -n 2")
  })
}

const two_iterations = save.encode(plainly_trained(training.Player.new(), 2))

test "a short training that overlaps a longer one doesn't undo it" with scenarios {
  set_time_limit(120s)
  with_tool(() => {
    (short, _) = simulate(only: [], () => {
      tasks.all(() => run_command("train s -n 1"), () => succeed("train s -n 2"))
    })

    expect short.exit_code == 0 or short.stderr.contains("has already had")
    expect read_file_bytes("s") == two_iterations
  })
}

test "a house rule that can't be is refused by name, and writes nothing" with scenarios {
  bad: List<(Str, Str)> = [
    ("--cards", "5 12 -8 8.0 eight"),
    ("--ante", "0 11 -1 1.5"),
    ("--bets", "1,2 1,2,4,8 1,2,4, 1,,4 0,2,4 1,21,4 -1,2,4 1,2,4.0 1,2,99999999999999999999"),
    ("--knock", "4 4,7,9 1,7 4,5 4,10 7,4 x,7 4,9223372036854775807"),
  ]

  with_tool(() => {
    for (option, values) in bad {
      for value in values.words() {
        result = run_command("train s {option} {value}")
        expect result.exit_code == 2 and result.stdout == ""
        expect result.stderr.lines()[0].contains(option)
      }
    }

    result = run_command("train s --cards 8 --knock 4,7")
    expect result.exit_code == 2 and result.stdout == "" and result.stderr.contains("--knock")
    expect read_file_bytes("s") is none
  })
}

test "the default rules give the same save, spelled out or not" with scenarios {
  with_tool(() => {
    _ = succeed("train s -n 1 --cards 11 --ante 1 --bets 1,2,4 --knock 4,7")
    _ = succeed("train s -n 2 --ante 1")
    expect read_file_bytes("s") == two_iterations
  })
}

const snug_options = "--cards 8 --ante 3 --bets 5,1,20 --knock 2,6"

test "a save goes on under its own rules, and refuses any others" with scenarios {
  with_tool(() => {
    _ = succeed("train straight -n 5 {snug_options}")
    for n, options in [snug_options, "", "--cards 8", "--ante 3", "--bets 5,1,20", "--knock 2,6"] {
      _ = succeed("train s -n {n} -t {n + 1} {options}".trim())
    }

    for option in ["--cards 11", "--cards 6", "--ante 1 -n 0", "--bets 5,1,19", "--knock 4,7"] {
      expect run_command("train s {option}") == refusal("that save has other rules: {snug_options}")
    }

    expect run_command("train s --cards 8 --knock 4,7").exit_code == 2
    expect read_file_bytes("s") == read_file_bytes("straight")
  })
}

test "of two runs that start a save under different rules, just one keeps it" with scenarios {
  set_time_limit(120s)
  with_tool(() => {
    (snug_run, default_run) = simulate(only: [], () => {
      tasks.all(
        () => run_command("train s -n 0 {snug_options}"),
        () => run_command("train s -n 1 --ante 1"),
      )
    })

    saved = save.decode(read_file_bytes("s") else panic("one of them saves"))
    (kept, stopped) = if saved.rules == sample_rules.snug {
      (snug_run, default_run)
    } else {
      (default_run, snug_run)
    }

    expect kept.exit_code == 0 and saved.iterations == Int(saved.rules == brim.default_rules)
    expect CommandResult { ..stopped, stdout: "" }
      == refusal("that save has other rules: {saved.rules.as_options()}")
  })
}

const evening: [u8] = embed "../test/transcripts/evening.txt"

test "an evening at the table reads as its transcript does" with scenarios {
  with_tool(() => {
    _ = succeed("train s -n 50")
    expect run_command("play s --seed 1", input: "c\nb\nr\nhuh\nc\nc\nc\nc\nq\n")
      == CommandResult { stdout: evening.utf8_lossy() }
  })
}

test "evenings with no seed differ, and playing leaves the save alone" with scenarios {
  with_tool(() => {
    _ = succeed("train s -n 2")
    replies = "c\n".repeat(50)
    (first, second) = (run_command("play s", input: replies), run_command("play s", input: replies))
    expect first.exit_code == 0 and second.exit_code == 0 and first.stdout != second.stdout
    expect read_file_bytes("s") == two_iterations
  })
}

test "playing needs a save" with scenarios {
  with_tool(() => {
    expect run_command("play s") == refusal("\"s\": no such file or folder")
  })
}

test "balance and rules refuse a missing or bad save as play does" with scenarios {
  with_tool(() => {
    write_file("diary", "dear diary")
    write_file("torn", "housebrim 1\nabc")
    for name in ["missing", "diary", "torn"] {
      expected = run_command("play {name}")
      expect expected.exit_code == 1
      expect run_command("balance {name}") == expected and run_command("rules {name}") == expected
    }
  })
}

test "balance measures a save by its own rules, and leaves it alone" with scenarios {
  expected = """
    Rules: --cards 8 --ante 10 --bets 20,20,20 --knock 3,5
    Iterations: 100
    A perfect opponent wins: 0.64061
    The first seat wins: -0.62736
    Showdowns: 38.7%
    Bluffs: 17.3%

    """
  with_tool(() => {
    _ = succeed("train h --cards 8 --ante 10 --bets 20,20,20 -n 37 -t 3")
    expect succeed("train h -n 100 -t 1 --knock 3,5").contains("100  0.64061")
    before = read_file_bytes("h")
    expect run_command("train h -n 200 --ante 1")
      == refusal("that save has other rules: --cards 8 --ante 10 --bets 20,20,20 --knock 3,5")
    expect succeed("balance h") == expected
    expect read_file_bytes("h") == before
  })
}

test "a seed deals the same cards however they're played" with scenarios {
  with_tool(() => {
    _ = succeed("train s -n 0")
    pours = ["c\n", "b\nr\nc\n"].map(replies => {
      printed = run_command("play s --seed 4", input: replies.repeat(100)).stdout
      printed.lines().filter(line => line.contains("Your pour is"))[..10].join("\n")
    })

    expect pours[0] == pours[1]
  })
}
