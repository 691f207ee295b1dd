// The save file: a header, the SHA-256 of the rest, and then the Player. It holds nothing about the
// machine, the time or the threads.
import bytes
import codec
import io
import sha256
import ./brim { Rules }
import ./training { AllLessons, Count, Player }

// Raise these numbers when the game or the training change, so that older saves are refused.
const header = "cardsharp 1\n"        // The file holds a DefaultRulesPlayer.
const house_header = "housebrim 1\n"  // The file holds a whole Player, with its rules.

expect house_header.size == header.size

// The default rules aren't written, so that their saves keep the fingerprints they've always had.
data DefaultRulesPlayer { iterations: Count, lessons: AllLessons }

DefaultRulesPlayer is bytes.Bytes { is_saved = true }

fn DefaultRulesPlayer.of(player: Player) -> DefaultRulesPlayer {
  DefaultRulesPlayer { iterations: player.iterations, lessons: player.lessons }
}

const digest_size = 32

// A Player's numbers come to less than half of this, however large they are.
const max_bytes = 4 << 20

pub table Unusable | message: LogLine {
  foreign          | "it isn't a save from this version of cardsharp"
  damaged          | "the save is damaged"
}

// The save was started under these rules, and they aren't the ones that were asked for.
pub data OtherRules { rules: Rules }

const body_start = header.size + digest_size

spec fn is_whole(file: [u8]) -> Bool {
  (file.starts_with(header) or file.starts_with(house_header))
    and file.size >= body_start
    and file[header.size..body_start] == sha256.sha256_of(file[body_start..])[..]
}

spec fn is_save_of(file: [u8], player: Player) -> Bool {
  is_whole(file)
    and if player.rules == brim.default_rules {
      file.starts_with(header) and bytes.spells(file[body_start..], DefaultRulesPlayer {
        iterations: player.iterations,
        lessons: player.lessons,
      })
    } else {
      file.starts_with(house_header) and bytes.spells(file[body_start..], player)
    }
}

pub fn encode(player: Player) -> List<u8> {
  claim is_save_of(result, player)

  is_default = player.rules == brim.default_rules
  var file = List<u8>()
  file.reserve(max_bytes / 2)  // Unused room costs no memory, but growing would leave copies.
  file.extend(if is_default { header } else { house_header })
  file.grow_to(body_start, 0)
  if is_default {
    bytes.encode_to(DefaultRulesPlayer.of(player), edit file)
  } else {
    bytes.encode_to(player, edit file)
  }

  digest = sha256.sha256(file[body_start..])
  file[header.size..body_start].copy_from(digest)
  file
}

pub fn decode(file: [u8]) -> Player {
  claim every player: Player {
    if is_save_of(file, player) { succeeds and result == player }
  }

  claim if succeeds { is_whole(file) }

  _ = checked_digest(file)
  body = file[body_start..]
  if file.starts_with(house_header) {
    return bytes.try_decode<Player>(body) else fail Unusable.damaged
  }

  saved = bytes.try_decode<DefaultRulesPlayer>(body) else fail Unusable.damaged
  Player { rules: brim.default_rules, iterations: saved.iterations, lessons: saved.lessons }
}

// Training resumes from the very player that was saved.
pub proof fn reads_back(player: Player) { claim decode(encode(player)) == player }

// Returns the file's digest, if it's right for the rest of the file.
fn checked_digest(file: [u8]) -> List<u8> {
  claim succeeds == is_whole(file)
  claim if succeeds { result == file[header.size..body_start] }

  if not file.starts_with(header) and not file.starts_with(house_header) { fail Unusable.foreign }
  if file.size < body_start { fail Unusable.damaged }
  if digest_in(file) != sha256.sha256(file[body_start..])[..] { fail Unusable.damaged }
  digest_in(file)
}

fn digest_in(file: [u8]) -> List<u8> {
  require file.size >= body_start

  copy file[header.size..body_start]
}

// Returns the start of the save file's SHA-256, for comparing players by eye.
pub fn fingerprint(player: Player) -> Text { codec.hex(sha256.sha256(encode(player))[..8]) }

pub fn load(path: Path) -> Player {
  file = io.read(path, max_bytes: max_bytes) catch io.Error { reason: :too_large, .. } {
    fail Unusable.foreign
  }

  decode(file)
}

// What a file holds after a store. If the next store finds a whole file with this digest, it knows
// what's in it without decoding it.
pub type Receipt { pub readonly iterations: Count, rules: Rules, digest: List<u8> }

// Saves the player, unless another run has already saved one that's further on. Fails if the save
// has other rules.
pub fn store(path: Path, player: Player, last: Receipt? = none) -> Receipt {
  claim never uses files except [io.update]

  var receipt = Receipt { iterations: player.iterations, rules: player.rules, digest: [] }
  io.update(path, max_bytes: max_bytes, had => {
    (file, iterations) = replacement(had, player, last)
    receipt = Receipt { iterations, rules: player.rules, digest: digest_in(file) }
    file
  })

  receipt
}

fn replacement(had: [u8]?, player: Player, last: Receipt? = none) -> (List<u8>, Count) {
  // A file that's damaged or isn't a save is never replaced.
  claim if had is some(file) and not is_whole(file) { fails }

  // Nor is a save that has other rules or is further on, and any other is. A receipt is believed if
  // its digest matches.
  claim every saved: Player {
    if had is some(file) and is_save_of(file, saved) and not is_misled(last, file, saved) {
      if saved.rules != player.rules {
        fails OtherRules
      } else {
        succeeds
          and result.1 == max(saved.iterations, player.iterations)
          and is_save_of(
            result.0,
            if saved.iterations > player.iterations { saved } else { player },
          )
      }
    }
  }

  claim if had is none { succeeds and is_save_of(result.0, player) }

  if had is some(file) {
    (rules, iterations) = summary_of(file, last)
    if rules != player.rules { fail OtherRules { rules } }
    if iterations > player.iterations { return (copy file, iterations) }
  }

  (encode(player), player.iterations)
}

spec fn is_misled(last: Receipt?, file: [u8], saved: Player) -> Bool {
  require file.size >= body_start

  last is some(known)
    and known.digest == file[header.size..body_start]
    and (known.iterations != saved.iterations or known.rules != saved.rules)
}

fn summary_of(file: [u8], last: Receipt?) -> (Rules, Count) {
  if last is some(known) and checked_digest(file) == known.digest {
    return (known.rules, known.iterations)
  }

  saved = decode(file)
  (saved.rules, saved.iterations)
}
