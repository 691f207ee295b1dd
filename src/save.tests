import cli
import server/scenarios { check_all_or_nothing, check_concurrent, run_command }
import ./sample_players { largest, trained }
import ./sample_rules
import ./spots { max_slots }
import ./training { Lessons }
import ./tree { turn_count }

const sample = encode(trained(2))

test "a player reads back as it was saved" { expect decode(sample) == trained(2) }

test "a player's rules read back as they were saved" (rules: Rules) {
  expect decode(encode(Player.new(rules))) == Player.new(rules)
}

fn with_header(kind: Kind, file: [u8]) -> List<u8> { concat([kind.header, file[header_size..]]) }

test "a save with the wrong header is never read under the wrong rules" {
  expect decode(with_header(:house_rules, sample)) == trained(2)
  expect decode(with_header(:default_rules, encode(trained(2, sample_rules.snug)))) fails :damaged
}

// If this changes, then older saves no longer resume as they should, so raise the headers' numbers.
test "every machine trains the same player in 100 iterations" {
  expect fingerprint(trained(100, threads: 2)) == "d093598d2a6e372c"
}

test "the largest player fits in a save" {
  player = largest(Int.max_value(), each(brim.default_rules, sample_rules.dearest))
  expect encode(player).size < max_bytes / 2 and decode(encode(player)) == player
}

test "a changed byte or a cut is always noticed" (position: u32, flip: u8) {
  at = Int(position) % sample.size
  var file = copy sample
  if flip == 0 { file.truncate(at) } else { file[at] ^= flip }
  expected: Unusable = if at < header_size { :foreign } else { :damaged }
  _ = decode(file) catch e {
    expect e == expected
    return
  }

  panic("the damage went unnoticed")
}

data Forged { iterations: Int, lessons: List<[Lessons; max_slots]> }

Forged is bytes.Bytes

fn forge(iterations: Int, turns: Size) -> List<u8> {
  body = bytes.encode(Forged { iterations, lessons: List.filled(turns, Player.new().lessons[0]) })
  concat([Kind.default_rules.header, sha256.sha256(body), body])
}

test "a good checksum doesn't excuse impossible contents" {
  expect decode(forge(0, turn_count)) == Player.new()
  expect decode(forge(-1, turn_count)) fails :damaged
  expect decode(forge(0, turn_count - 1)) fails :damaged
}

test "a save is only ever replaced by one that's at least as far on" {
  expect replacement(none, trained(2)) == (sample, 2)
  expect replacement(encode(trained(1)), trained(2)) == (sample, 2)
  expect replacement(sample, trained(1)) == (sample, 2)
  expect replacement("my diary".bytes, trained(1)) fails :foreign
}

test "a save is never replaced by one with other rules, however far on either is" {
  iterations = each(1, 2, 3)
  expect replacement(sample, trained(iterations, sample_rules.snug)) fails OtherRules {
    rules: brim.default_rules,
  }

  receipt = Receipt { iterations: 2, rules: brim.default_rules, digest: digest_in(sample) }
  expect replacement(
    encode(trained(2, sample_rules.snug)),
    trained(iterations),
    receipt,
  ) fails OtherRules { rules: sample_rules.snug }
}

test "a receipt only vouches for the very file that it came with" {
  receipt = Receipt { iterations: 2, rules: brim.default_rules, digest: digest_in(sample) }
  expect replacement(sample, trained(1), receipt) == (sample, 2)
  expect replacement(sample, trained(3), receipt) == (encode(trained(3)), 3)
  expect replacement(encode(trained(4)), trained(3), receipt) == (encode(trained(4)), 4)
  expect replacement(forge(-1, turn_count), trained(3), receipt) fails :damaged
  expect replacement("my diary".bytes, trained(3), receipt) fails :foreign

  var damaged = copy sample
  damaged[damaged.size - 1] ^= 1
  expect replacement(damaged, trained(3), receipt) fails :damaged
}

// A program that only stores, so that a simulation has time for every fault and every order.
data Storing { file: cli.File, iterations: Count, is_snug: Bool }

Storing is cli.Cli { file as "FILE", iterations as "N" }

fn store_only() -> u8 {
  storing = cli.read<Storing>("store") catch e { return cli.report(e) }
  rules = if storing.is_snug { sample_rules.snug } else { brim.default_rules }
  player = Player { ..Player.new(rules), iterations: storing.iterations }
  _ = store(storing.file.path(), player) catch _ { return 1 }
  0
}

test "two stores at once act as if one came after the other" with scenarios {
  (first, second) = each(("s 1", "s 2"), ("s 2", "s 1"), ("s 1 --is-snug", "s 2"))
  scenarios.run(store_only, autostart: false, () => check_concurrent(first, second))
}

test "a store happens completely or not at all" with scenarios {
  scenarios.run(store_only, autostart: false, () => {
    expect run_command("s 1").exit_code == 0
    check_all_or_nothing("s 2")
  })
}
