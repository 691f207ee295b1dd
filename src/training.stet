// Counterfactual regret minimisation, in the form called CFR+, with whole numbers only.
must only panic explicitly

import bytes { Bytes }
import parallel
import ./brim { Card, Rules, Seat, top_card }
import ./chances { Chances, Weight, max_weight }
import ./definition { Deals, Iteration, Total, gain_of_rows }
import ./fast/crew
import ./shares { ShareCount, max_rows, row_count }
import ./spots { ByCard, ByClue, ByMove, ByTurn, Slot, lanes, max_slots }
import ./tally { Policy, Run, Tally, max_entry }
import ./tree { TurnId, turn_count, turns }

part proofs/training

pub type Count = Int where it >= 0

// What has been learned about one spot. The plays, in proportion, are the average strategy.
pub data Lessons { regrets: ByCard<ByMove<Weight>>, plays: ByCard<ByMove<Weight>> }

pub type AllLessons = ByTurn<ByClue<Lessons>>

// All that training carries from one iteration to the next.
pub data Player {
  rules: Rules = brim.default_rules,
  iterations: Count,
  lessons: ByTurn<ByClue<Lessons>>,
}

pub Player is Bytes { is_saved = true }

pub fn Player.new(rules: Rules = brim.default_rules) -> Player {
  blank = Lessons { regrets: [[0; 3]; lanes], plays: [[0; 3]; lanes] }
  Player { rules, iterations: 0, lessons: List.filled(turn_count, [blank; max_slots]) }
}

// Trains until the player has had `target` iterations in all. This is the one place that chooses
// between the two versions, which give the same player. The fast one needs three things:
// - A processor with a quick `mul_add`. Finding that out takes a clock and some milliseconds, so
//   the caller asks fast/processor once, and passes the answer to every call.
// - The default rules, which it's laid out for.
// - Totals that its floats hold exactly. Those can outgrow it on the way, so only `crew.train` can
//   tell, and it then gives up and changes nothing.
pub fn Player.train_to(edit self, target: Count, threads: Int, has_quick_mul_add: Bool = true) {
  require target >= @iterations, threads >= 1
  claim @iterations == target and @rules == old @rules
  claim crew.train returned true or self == definition.trained(old self, target)
  claim if old @rules != brim.default_rules or not has_quick_mul_add { crew.train never called }

  if target == @iterations { return }
  suits_fast = has_quick_mul_add and @rules == brim.default_rules
  if suits_fast and crew.train(edit @lessons, @iterations, target, threads) {
    @iterations = target
  } else {
    @plain_train_to(target, threads)
  }
}

pub fn learner_in(iteration: Count) -> Seat {
  if iteration % 2 == 0 { :first } else { :second }
}

// This is proved to follow the definition. It's many times slower than the code in src/fast, so it
// only runs for rules, totals and processors that don't suit that.
pub fn Player.plain_train_to(edit self, target: Count, threads: Int) {
  require target >= @iterations, threads >= 1
  claim @iterations == target and @rules == old @rules
  claim self == definition.trained(old self, target)

  share_count = shares.share_count(@rules.cards, threads)
  var policy: Policy = policy_from(@lessons)
  while @iterations < target {
    // The policy that's kept up to date is the one that a resumed run would work out afresh.
    invariant policy == definition.policy_of(@lessons)

    learner = learner_in(@iterations)
    tallies = gather_all(@rules, policy, learner, share_count)
    @iterations += 1
    @learn(tallies, learner, share_count, edit policy)
  }
}

// Stopping anywhere and going on gives the player that training straight through does, whatever the
// number of threads in each of the three.
pub fn plain_training_repeats(
  start: Player,
  stop: Count,
  target: Count,
  threads: [Int; 3],
) -> Bool {
  require start.iterations <= stop <= target, threads.all(count => count >= 1)
  claim result

  var straight = copy start, resumed = copy start
  straight.plain_train_to(target, threads[0])
  resumed.plain_train_to(stop, threads[1])
  resumed.plain_train_to(target, threads[2])
  proof definition.can_resume(start, stop, target)
  resumed == straight
}

fn policy_from(lessons: AllLessons) -> Policy {
  claim result == definition.policy_of(lessons)

  List.filled_by(turn_count, id => policy_at(lessons[id], id))
}

fn policy_at(lessons: ByClue<Lessons>, id: TurnId) -> ByClue<ByCard<Chances>> {
  claim result == definition.turn_policy(lessons, id)

  var policy = [[tally.only_call; lanes]; max_slots]
  for slot in 0..spots.slot_count(turns[id].betting.round) {
    policy[slot] = match_regrets(lessons[slot], id)
  }

  policy
}

const max_tallies = max_rows  // Each tally is of at least one row.
type OwnTallies = List<Tally> where it.size <= top_card
type Tallies = List<Tally> where it.size <= max_tallies

// Each thread plays its share of the deals, and keeps tallies of its own.
fn gather_all(rules: Rules, policy: Policy, learner: Seat, count: ShareCount) -> Tallies {
  claim add_up_to_rows(result, rules, policy, learner, 0, row_count(rules.cards))

  gathered = parallel.filled_by(count, share => gather_share(rules, policy, learner, share, count))
  var all = List<Tally>()
  for share, own in take gathered {
    invariant add_up_to_rows(
      all,
      rules,
      policy,
      learner,
      0,
      shares.first_row(rules.cards, share, count),
    )
    invariant all.size <= shares.first_row(rules.cards, share, count)

    all.append(own)
  }

  all
}

fn gather_share(
  rules: Rules,
  policy: Policy,
  learner: Seat,
  share: Int,
  count: ShareCount,
) -> OwnTallies {
  require 0 <= share < count
  spec start = shares.first_row(rules.cards, share, count)
  spec end = shares.first_row(rules.cards, share + 1, count)
  claim add_up_to_rows(result, rules, policy, learner, start, end) and result.size <= end - start

  var own: OwnTallies = []
  for tankard in 1..rules.cards + 1 {
    invariant add_up_to_rows(
      own,
      rules,
      policy,
      learner,
      start,
      min(max(row_of(rules, tankard, 1), start), end),
    )
    invariant own.size <= min(max(row_of(rules, tankard, 1), start), end) - start

    run = shares.run_of(rules.cards, share, count, tankard) else continue
    one = tally.gather(rules, policy, learner, run)
    proof tally_is_rows(one, rules, policy, learner, run)
    own.push(one)
  }

  own
}

// Adds the tallies to the lessons, and brings the learner's policy up to date. Here the threads
// divide the turns.
fn Player.learn(
  edit self,
  tallies: Tallies,
  learner: Seat,
  count: ShareCount,
  edit policy: Policy,
) {
  proved require policy == definition.policy_of(@lessons)
  proved require add_up_to_rows(tallies, @rules, policy, learner, 0, row_count(@rules.cards))
  claim @rules == old @rules and @iterations == old @iterations
  claim policy == definition.policy_of(@lessons)
  spec iteration = Iteration {
    rules: old @rules,
    policy: old policy,
    learner,
    fade: play_fade(old @iterations),
  }

  claim every id in 0..turn_count { @lessons[id] == iteration.turn_after((old @lessons)[id], id) }

  rules = @rules
  fade = play_fade(@iterations)
  now: ProofOnly<Iteration> = proof_only(Iteration { rules, policy, learner, fade })
  spec before = @lessons
  size = turn_count.ceil_div(count)
  edit lessons = @lessons[..]
  edit chances = policy[..]
  parallel.each_index(turn_count.ceil_div(size), part => {
    invariant every id in 0..turn_count {
      lessons[id] == (if id < part * size { now.turn_after(before[id], id) } else { before[id] })
    }

    invariant every id in 0..turn_count { chances[id] == definition.turn_policy(lessons[id], id) }

    edit own_lessons = lessons.chunk_up_to(part, size)
    edit own_chances = chances.chunk_up_to(part, size)
    for i in 0..own_lessons.size {
      invariant every j in 0..own_lessons.size {
        id = part * size + j
        own_lessons[j] == (if j < i { now.turn_after(before[id], id) } else { before[id] })
      }

      invariant every j in 0..own_lessons.size {
        own_chances[j] == definition.turn_policy(own_lessons[j], part * size + j)
      }

      learn_turn(
        rules,
        part * size + i,
        tallies,
        learner,
        fade,
        edit own_lessons[i],
        edit own_chances[i],
        now,
      )
    }
  })
}

simd fn learn_turn(
  rules: Rules,
  id: TurnId,
  tallies: Tallies,
  learner: Seat,
  fade: Fade,
  edit lessons: ByClue<Lessons>,
  edit chances: ByClue<ByCard<Chances>>,
  now: ProofOnly<Iteration>,
) {
  proved require now.rules == rules, now.learner == learner, now.fade == fade
  proved require add_up_to_rows(tallies, rules, now.policy, learner, 0, row_count(rules.cards))
  proved require chances == definition.turn_policy(lessons, id)
  claim lessons == now.turn_after(old lessons, id)
  claim chances == definition.turn_policy(lessons, id)

  turn = turns[id]
  for slot in 0..spots.slot_count(turn.betting.round) {
    invariant every left in slot..max_slots { lessons[left] == (old lessons)[left] }

    gains = add_up(rules, tallies, id, slot)
    prove every m in 0..3 {
      every card in 0..lanes {
        gains[m][card] == gain_of_rows(
          rules,
          now.policy,
          learner,
          Total { id, slot, m, card },
          row_count(rules.cards),
        )
      }
    }

    edit spot = lessons[slot]
    if turn.betting.seat == learner {
      absorb(edit spot.regrets, gains, slowest_fade)
      chances[slot] = match_regrets(spot, id)
    } else {
      absorb(edit spot.plays, gains, fade)
    }
  }
}

const max_gain = max_tallies * max_entry
type Gain = Int where -max_gain <= it <= max_gain

// Adds up all the threads' entries for one spot. Nothing is rounded or cut off until that's done.
inline fn add_up(rules: Rules, tallies: Tallies, id: TurnId, slot: Slot) -> ByMove<ByCard<Gain>> {
  claim every m in 0..3 {
    every card in 0..lanes {
      result[m][card] == sum_for(rules, tallies, Total { id, slot, m, card })
    }
  }

  round = turns[id].betting.round
  var gains: ByMove<ByCard<Gain>> = [[0; lanes]; 3]
  for done, one in tallies {
    // Each tally adds at most one entry, which is why the gains stay in range.
    invariant every m in 0..3 {
      every card in 0..lanes { gains[m][card].abs() <= done * max_entry }
    }

    // The gains are the exact sum of the tallies so far.
    invariant every m in 0..3 {
      every card in 0..lanes {
        gains[m][card] == sum_for(rules, tallies[..done], Total { id, slot, m, card })
      }
    }

    prove every total: Total {
      sum_for(rules, tallies[..done + 1], total)
        == sum_for(rules, tallies[..done], total) + entry_for(rules, one, total)
    }

    if spots.slot_of(rules, round, one.tankard) != slot { continue }
    for m in 0..3 {
      for card in 0..lanes { gains[m][card] += one.entries[id][m][card] }
    }
  }

  gains
}

// Each time that a total grows, it first loses one part in 2^fade. At `max_weight`, even the
// slowest fade takes away more than any gain can add, so training needs no limit on its length.
pub const slowest_fade = 19
pub type Fade = Int where 0 <= it <= slowest_fade

// Early play is poor, so the average favors roughly the latest quarter of the training.
pub fn play_fade(iterations: Count) -> Fade {
  (u64(iterations).bit_width() - 4).clamp(0, slowest_fade)
}

// A regret that would be negative is forgotten, which is the "plus" of CFR+.
inline fn absorb(edit totals: ByCard<ByMove<Weight>>, gains: ByMove<ByCard<Gain>>, fade: Fade) {
  claim every card in 0..lanes {
    every m in 0..3 {
      totals[card][m] == definition.grown_total((old totals)[card][m], fade, gains[m][card])
    }
  }

  for card in 0..lanes {
    for m in 0..3 {
      total = totals[card][m]
      totals[card][m] = max(total - (total >> fade) + gains[m][card], 0)
    }
  }
}

// Plays each move in proportion to the regret for not having played it.
inline fn match_regrets(lessons: Lessons, id: TurnId) -> ByCard<Chances> {
  claim result == definition.matched(lessons.regrets, id)

  var by_card = [tally.only_call; lanes]
  for card in 1..lanes {
    by_card[card] = chances.in_proportion(lessons.regrets[card], turns[id].betting)
  }

  by_card
}
