// The save file: a header, the SHA-256 of the rest, and then the body. It holds nothing about the
// machine, the time or the threads.
import bytes
import codec
import io
import sha256
import ./brim { Rules }
import ./training { AllLessons, Count, Player }

// The header says what the body holds, which is a DefaultRulesPlayer or else a whole Player. Raise
// both numbers when the game or the training change, so that older saves are refused.
table Kind      | header: Str {
  default_rules | "cardsharp 1\n"
  house_rules   | "housebrim 1\n"
}

const header_size = 12

expect Kind.all.all(kind => kind.header.size == header_size)

// The default rules aren't written, so that their saves keep the fingerprints they've always had.
data DefaultRulesPlayer { iterations: Count, lessons: AllLessons }

DefaultRulesPlayer is bytes.Bytes { is_saved = true }

fn DefaultRulesPlayer.of(player: Player) -> DefaultRulesPlayer {
  DefaultRulesPlayer { iterations: player.iterations, lessons: player.lessons }
}

fn DefaultRulesPlayer.into_player(take self) -> Player {
  Player { rules: brim.default_rules, iterations: @iterations, lessons: @lessons }
}

const digest_size = 32
const body_start = header_size + digest_size

// A Player's numbers come to less than half of this, however large they are.
const max_bytes = 4 << 20

pub table Unusable | message: LogLine {
  foreign          | "it isn't a save from this version of cardsharp"
  damaged          | "the save is damaged"
}

// The save was started under these rules, and they aren't the ones that were asked for.
pub data OtherRules { rules: Rules }

spec fn is_whole(file: [u8]) -> Bool {
  (any kind: Kind { file.starts_with(kind.header) })
    and file.size >= body_start
    and file[header_size..body_start] == sha256.sha256_of(file[body_start..])[..]
}

spec fn is_save_of(file: [u8], player: Player) -> Bool {
  is_whole(file)
    and if player.rules == brim.default_rules {
      file.starts_with(Kind.default_rules.header)
        and bytes.spells(file[body_start..], DefaultRulesPlayer {
          iterations: player.iterations,
          lessons: player.lessons,
        })
    } else {
      file.starts_with(Kind.house_rules.header) and bytes.spells(file[body_start..], player)
    }
}

pub fn encode(player: Player) -> List<u8> {
  claim is_save_of(result, player)

  if player.rules == brim.default_rules {
    file_of(:default_rules, DefaultRulesPlayer.of(player))
  } else {
    file_of(:house_rules, player)
  }
}

fn file_of<T: bytes.Bytes<bytes.Anywhere>>(kind: Kind, body: T) -> List<u8> {
  var file = List<u8>()
  file.reserve(max_bytes / 2)  // Unused room costs no memory, but growing would leave copies.
  file.extend(kind.header)
  file.grow_to(body_start, 0)
  bytes.encode_to(body, edit file)

  digest = sha256.sha256(file[body_start..])
  file[header_size..body_start].copy_from(digest)
  file
}

pub fn decode(file: [u8]) -> Player {
  claim every player: Player {
    if is_save_of(file, player) { succeeds and result == player }
  }

  claim if succeeds { is_whole(file) }

  kind = checked_front(file).kind
  body = file[body_start..]
  player = match kind {
    :default_rules => bytes.try_decode<DefaultRulesPlayer>(body)?.into_player()
    :house_rules => bytes.try_decode<Player>(body)
  }

  player else fail Unusable.damaged
}

// Training resumes from the very player that was saved.
pub proof fn reads_back(player: Player) { claim decode(encode(player)) == player }

// What comes before a save's body.
data Front { kind: Kind, digest: List<u8> }

// Fails unless the file has a known header, and a digest that's right for the rest of it.
fn checked_front(file: [u8]) -> Front {
  claim succeeds == is_whole(file)
  claim if succeeds {
    file.starts_with(result.kind.header) and result.digest == file[header_size..body_start]
  }

  kind = Kind.all.first_where(known => file.starts_with(known.header)) else fail Unusable.foreign
  if file.size < body_start { fail Unusable.damaged }
  digest = digest_in(file)
  if digest != sha256.sha256(file[body_start..])[..] { fail Unusable.damaged }
  Front { kind, digest }
}

fn digest_in(file: [u8]) -> List<u8> {
  require file.size >= body_start

  copy file[header_size..body_start]
}

// Returns the start of the save file's SHA-256, for comparing players by eye.
pub fn fingerprint(player: Player) -> Text { codec.hex(sha256.sha256(encode(player))[..8]) }

pub fn load(path: Path) -> Player {
  file = io.read(path, max_bytes: max_bytes) catch io.Error { reason: :too_large, .. } {
    fail Unusable.foreign
  }

  decode(file)
}

// What a file holds after a store. If the next store finds a whole file with this digest, it knows
// what's in it without decoding it.
pub type Receipt { pub readonly iterations: Count, rules: Rules, digest: List<u8> }

// Saves the player, unless another run has already saved one that's further on. Fails if the save
// has other rules.
pub fn store(path: Path, player: Player, last: Receipt? = none) -> Receipt {
  claim never uses files except [io.update]

  var receipt = Receipt { iterations: player.iterations, rules: player.rules, digest: [] }
  io.update(path, max_bytes: max_bytes, had => {
    (file, iterations) = replacement(had, player, last)
    receipt = Receipt { iterations, rules: player.rules, digest: digest_in(file) }
    file
  })

  receipt
}

fn replacement(had: [u8]?, player: Player, last: Receipt? = none) -> (List<u8>, Count) {
  // A file that's damaged or isn't a save is never replaced.
  claim if had is some(file) and not is_whole(file) { fails }

  // Nor is a save that has other rules or is further on, and any other is. A receipt is believed if
  // its digest matches.
  claim every saved: Player {
    if had is some(file) and is_save_of(file, saved) and not is_misled(last, file, saved) {
      if saved.rules != player.rules {
        fails OtherRules
      } else {
        succeeds
          and result.1 == max(saved.iterations, player.iterations)
          and is_save_of(
            result.0,
            if saved.iterations > player.iterations { saved } else { player },
          )
      }
    }
  }

  claim if had is none { succeeds and is_save_of(result.0, player) }

  if had is some(file) {
    (rules, iterations) = summary_of(file, last)
    if rules != player.rules { fail OtherRules { rules } }
    if iterations > player.iterations { return (copy file, iterations) }
  }

  (encode(player), player.iterations)
}

spec fn is_misled(last: Receipt?, file: [u8], saved: Player) -> Bool {
  require file.size >= body_start

  last is some(known)
    and known.digest == file[header_size..body_start]
    and (known.iterations != saved.iterations or known.rules != saved.rules)
}

fn summary_of(file: [u8], last: Receipt?) -> (Rules, Count) {
  if last is some(known) and checked_front(file).digest == known.digest {
    return (known.rules, known.iterations)
  }

  saved = decode(file)
  (saved.rules, saved.iterations)
}
