// The train command: resumes or starts a player, and saves and reports on it as it goes.
import io
import ./balance { coins_a_hand }
import ./exploit
import ./fast/processor
import ./house { Request }
import ./save
import ./training { Count, Player }

// The save has had more iterations than were asked for, and training can't be undone.
pub data AlreadyPast { iterations: Count }

pub fn run(path: Path, request: Request, target: Count, threads: Int) {
  require threads >= 1

  // It only says that it's done once the player that was asked for is in the file that was named.
  claim before save.store(file, _, _) { file == path }
  claim if succeeds {
    last save.store(_, player, _) returned saved
      and player.iterations == target
      and saved.iterations <= target
  }

  // A save goes on under its own rules. If others were asked for, nothing is saved or printed.
  claim before save.store(_, player, _) {
    request.allows(player.rules)
      and if last save.load returned found {
        player.rules == found.rules
      } else {
        player.rules == request.with_defaults()
      }
  }

  claim if last save.load returned found and not request.allows(found.rules) {
    fails save.OtherRules and save.store never called and Console.print never called
  }

  var player = save.load(path) catch io.Error { reason: :missing, .. } {
    Player.new(request.with_defaults())
  }

  if not request.allows(player.rules) { fail save.OtherRules { rules: player.rules } }
  if player.iterations > target { fail AlreadyPast { iterations: player.iterations } }

  Console.print("iterations  coins a hand that a perfect opponent wins")
  report(player)
  has_quick_mul_add = processor.has_quick_mul_add()
  var last: save.Receipt? = none
  loop {
    before = player.iterations
    player.train_to(next_stop(before, target), threads, has_quick_mul_add)
    saved = save.store(path, player, last)
    if saved.iterations > target {
      fail AlreadyPast { iterations: saved.iterations }  // Another run overtook this one.
    }

    last = saved
    if player.iterations > before { report(player) }
    if player.iterations == target { break }
  }

  Console.print("Saved. Its fingerprint is {save.fingerprint(player)}.")
}

fn report(player: Player) {
  winnings = exploit.perfect_winnings(player)
  Console.print("{player.iterations.with_commas().pad_start(10)}  {coins_a_hand(winnings)}")
  _ = Stdout.flush()
}

// Stops come often at first, while the figure falls quickly, and then every few seconds.
const early_stops: [Int] = [10, 20, 50, 100, 200, 500, 1000, 2000, 5000, 10_000]
const stop_interval = 20_000

fn next_stop(done: Count, target: Count) -> Count {
  require done <= target
  claim done <= result <= target

  for stop in early_stops {
    if stop > done { return min(stop, target) }
  }

  done + min(stop_interval - done % stop_interval, target - done)
}

expect next_stop(0, 1000) == 10 and next_stop(10, 1000) == 20 and next_stop(500, 700) == 700
expect next_stop(10_000, 99_999) == 20_000 and next_stop(20_000, 99_999) == 40_000
expect next_stop(Int.max_value() - 1, Int.max_value()) == Int.max_value()
