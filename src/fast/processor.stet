// Finds out whether this processor suits the fast version, most of whose work is `mul_add`. One
// that has no instruction for that does it in software, and the plain version is then far quicker.
// The two train the same player, so a wrong answer here could only cost time.
import extra/timing
import ./vec { Vec, all }

// Against a multiplication and an addition, the instruction takes about half the time, and software
// about 50 times as long.
const max_slowdown = 5.0

// This times the two ways for a few milliseconds, as our copy of Stet has no std/chip to ask.
pub fn has_quick_mul_add() -> Bool {
  factors = timing.inputs([all(0.7)])
  report = timing.run(timing.Options { time_per_case: 2ms, rounds: 10 }, (edit bench) => {
    bench.time("fused", factors, factor => fused(factor))
    bench.time("separate", factors, factor => separate(factor))
  })

  best_time(report, "fused") <= max_slowdown * best_time(report, "separate")
}

// Only the best round counts, so other work on the machine doesn't sway it.
fn best_time(report: timing.Report, name: Str) -> F64 {
  (report.get(name) else panic("both ways were timed")).best()
}

const steps = 1000

simd fn fused(factor: Vec) -> Vec {
  var total = factor
  for _ in 0..steps { total = total.mul_add(factor, factor) }
  total
}

simd fn separate(factor: Vec) -> Vec {
  var total = factor
  for _ in 0..steps { total = total * factor + factor }
  total
}
