// The save file: a header, the SHA-256 of the rest, and then the whole Player. It holds nothing
// about the machine, the time or the threads.
import bytes
import codec
import io
import sha256
import ./training { Count, Player }

// Raise this number when the rules or the training change, so that older saves are refused.
const header = "cardsharp 1\n"
const digest_size = 32

// A Player's numbers come to less than half of this, however large they are.
const max_bytes = 4 << 20

pub table Unusable | message: LogLine {
  foreign          | "it isn't a save from this version of cardsharp"
  damaged          | "the save is damaged"
}

const body_start = header.size + digest_size

pub fn encode(player: Player) -> List<u8> {
  var file = List<u8>()
  file.reserve(max_bytes / 2)  // Unused room costs no memory, but growing would leave copies.
  file.extend(header)
  file.grow_to(body_start, 0)
  bytes.encode_to(player, edit file)
  digest = sha256.sha256(file[body_start..])
  file[header.size..body_start].copy_from(digest)
  file
}

pub fn decode(file: [u8]) -> Player {
  _ = checked_digest(file)
  bytes.try_decode<Player>(file[body_start..]) else fail Unusable.damaged
}

// Returns the file's digest, if it's right for the rest of the file.
fn checked_digest(file: [u8]) -> List<u8> {
  if not file.starts_with(header) { fail Unusable.foreign }
  if file.size < body_start { fail Unusable.damaged }
  if digest_in(file) != sha256.sha256(file[body_start..])[..] { fail Unusable.damaged }
  digest_in(file)
}

fn digest_in(file: [u8]) -> List<u8> {
  require file.size >= body_start

  copy file[header.size..body_start]
}

// Returns the start of the save file's SHA-256, for comparing players by eye.
pub fn fingerprint(player: Player) -> Text { codec.hex(sha256.sha256(encode(player))[..8]) }

pub fn load(path: Path) -> Player {
  file = io.read(path, max_bytes: max_bytes) catch io.Error { reason: :too_large, .. } {
    fail Unusable.foreign
  }

  decode(file)
}

// What a file holds after a store. If the next store finds a whole file with this digest, it knows
// what's in it without decoding it.
pub type Receipt { pub readonly iterations: Count, digest: List<u8> }

// Saves the player, unless another run has already saved one that's further on.
pub fn store(path: Path, player: Player, last: Receipt? = none) -> Receipt {
  var receipt = Receipt { iterations: player.iterations, digest: [] }
  io.update(path, max_bytes: max_bytes, had => {
    (file, iterations) = replacement(had, player, last)
    receipt = Receipt { iterations, digest: digest_in(file) }
    file
  })

  receipt
}

fn replacement(had: [u8]?, player: Player, last: Receipt? = none) -> (List<u8>, Count) {
  if had is some(file) {
    iterations = iterations_in(file, last)
    if iterations > player.iterations { return (copy file, iterations) }
  }

  (encode(player), player.iterations)
}

fn iterations_in(file: [u8], last: Receipt?) -> Count {
  if last is some(known) and checked_digest(file) == known.digest { return known.iterations }
  decode(file).iterations
}
