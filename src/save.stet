// The save file: a header, the SHA-256 of the rest, and then the whole Player. It holds nothing
// about the machine, the time or the threads.
import bytes
import codec
import io
import sha256
import ./training { Count, Player }

// Raise this number when the rules or the training change, so that older saves are refused.
const header = "cardsharp 1\n"
const digest_size = 32

// A Player's numbers come to less than half of this, however large they are.
const max_bytes = 4 << 20

pub table Unusable | message: LogLine {
  foreign          | "it isn't a save from this version of cardsharp"
  damaged          | "the save is damaged"
}

pub fn encode(player: Player) -> List<u8> {
  body = bytes.encode(player)
  concat([header, sha256.sha256(body), body])
}

pub fn decode(file: [u8]) -> Player {
  rest = file.strip_prefix(header) else fail Unusable.foreign
  if rest.size < digest_size { fail Unusable.damaged }
  body = rest[digest_size..]
  if rest[..digest_size] != sha256.sha256(body)[..] { fail Unusable.damaged }
  bytes.try_decode<Player>(body) else fail Unusable.damaged
}

// Returns the start of the save file's SHA-256, for comparing players by eye.
pub fn fingerprint(player: Player) -> Text { codec.hex(sha256.sha256(encode(player))[..8]) }

pub fn load(path: Path) -> Player {
  file = io.read(path, max_bytes: max_bytes) catch io.Error { reason: :too_large, .. } {
    fail Unusable.foreign
  }

  decode(file)
}

// Saves the player, unless another run has already saved one that's further on. Returns the
// iterations that the file has afterwards.
pub fn store(path: Path, player: Player) -> Count {
  var saved = player.iterations
  io.update(path, max_bytes: max_bytes, had => {
    (file, iterations) = replacement(had, player)
    saved = iterations
    file
  })

  saved
}

fn replacement(had: [u8]?, player: Player) -> (List<u8>, Count) {
  if had is some(file) {
    iterations = decode(file).iterations
    if iterations > player.iterations { return (copy file, iterations) }
  }

  (encode(player), player.iterations)
}
