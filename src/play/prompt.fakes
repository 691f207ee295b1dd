// The terminal at which the tests play. A file of tests gets it by saying `with prompt`.
import system { FakeStdin, FakeStdout }

with Stdin = FakeStdin.new(""), Console, Stdout = FakeStdout.new()

// Replaces whatever hasn't been read yet with these replies, after which the input ends.
pub fn type_in(replies: Str) { Stdin.input = copy replies.bytes }

// Types them, and returns a reader of them.
pub fn reader_of(replies: Str) -> io.Reader {
  type_in(replies)
  io.stdin()
}

// Returns all that's been printed since the last call.
pub fn take_printed() -> Text {
  printed = Stdout.out.utf8_lossy()
  Stdout.out.clear()
  printed
}
