// Counterfactual regret minimisation, in the form called CFR+, with whole numbers only.
must only panic explicitly

import bytes { Bytes }
import parallel
import ./brim { Seat, top_card }
import ./chances { Chances, Weight, max_weight }
import ./fast/crew
import ./shares { ShareCount, row_count }
import ./spots { ByCard, ByClue, ByMove, ByTurn, Slot, lanes, max_slots }
import ./tally { Policy, Tally, max_entry }
import ./tree { Turn, TurnId, turn_count, turns }

pub type Count = Int where it >= 0

// What has been learned about one spot. The plays, in proportion, are the average strategy.
pub data Lessons { regrets: ByCard<ByMove<Weight>>, plays: ByCard<ByMove<Weight>> }

pub type AllLessons = ByTurn<ByClue<Lessons>>

// All that training carries from one iteration to the next.
pub data Player { iterations: Count, lessons: ByTurn<ByClue<Lessons>> }

pub Player is Bytes { is_saved = true }

pub fn Player.new() -> Player {
  blank = Lessons { regrets: [[0; 3]; lanes], plays: [[0; 3]; lanes] }
  Player { iterations: 0, lessons: List.filled(turn_count, [blank; max_slots]) }
}

// Trains until the player has had `target` iterations in all.
pub fn Player.train_to(edit self, target: Count, threads: Int) {
  require target >= @iterations, threads >= 1
  claim @iterations == target

  if target > @iterations and crew.train(edit @lessons, @iterations, target, threads) {
    @iterations = target
  }

  if target > @iterations { @plain_train_to(target, threads) }
}

pub fn learner_in(iteration: Count) -> Seat {
  if iteration % 2 == 0 { :first } else { :second }
}

// This defines training. It's many times slower than the code in src/fast, so it only runs for
// totals that are too large for that.
pub fn Player.plain_train_to(edit self, target: Count, threads: Int) {
  require target >= @iterations, threads >= 1
  claim @iterations == target

  share_count = shares.share_count(threads)
  var policy: Policy = tally.always_call()
  for id, turn in turns {
    for slot in 0..spots.slot_count(turn.betting.round) {
      match_regrets(@lessons[id][slot], turn, edit policy[id][slot])
    }
  }

  while @iterations < target {
    learner = learner_in(@iterations)
    tallies = gather_all(policy, learner, share_count)
    @iterations += 1
    @learn(tallies, learner, share_count, edit policy)
  }
}

const max_tallies = row_count * top_card
type OwnTallies = List<Tally> where it.size <= top_card
type Tallies = List<Tally> where it.size <= max_tallies

// Each thread plays its share of the deals, and keeps tallies of its own.
fn gather_all(policy: Policy, learner: Seat, count: ShareCount) -> Tallies {
  gathered = parallel.filled_by(count, share => {
    var own: OwnTallies = []
    for tankard in 1..=top_card {
      run = shares.run_of(share, count, tankard) else continue
      own.push(tally.gather(policy, learner, run))
    }

    own
  })

  var all = List<Tally>()
  for own in take gathered { all.append(own) }
  all
}

// Adds the tallies to the lessons, and brings the learner's policy up to date. Here the threads
// divide the turns.
fn Player.learn(
  edit self,
  tallies: Tallies,
  learner: Seat,
  count: ShareCount,
  edit policy: Policy,
) {
  fade = play_fade(@iterations)
  size = turn_count.ceil_div(count)
  edit lessons = @lessons[..]
  edit chances = policy[..]
  parallel.each_index(turn_count.ceil_div(size), part => {
    edit own_lessons = lessons.chunk_up_to(part, size)
    edit own_chances = chances.chunk_up_to(part, size)
    for i in 0..own_lessons.size {
      learn_turn(part * size + i, tallies, learner, fade, edit own_lessons[i], edit own_chances[i])
    }
  })
}

simd fn learn_turn(
  id: TurnId,
  tallies: Tallies,
  learner: Seat,
  fade: Fade,
  edit lessons: ByClue<Lessons>,
  edit chances: ByClue<ByCard<Chances>>,
) {
  turn = turns[id]
  for slot in 0..spots.slot_count(turn.betting.round) {
    gains = add_up(tallies, id, slot)
    edit spot = lessons[slot]
    if turn.betting.seat == learner {
      absorb(edit spot.regrets, gains, slowest_fade)
      match_regrets(spot, turn, edit chances[slot])
    } else {
      absorb(edit spot.plays, gains, fade)
    }
  }
}

const max_gain = max_tallies * max_entry
type Gain = Int where -max_gain <= it <= max_gain

// Adds up all the threads' entries for one spot. Nothing is rounded or cut off until that's done.
inline fn add_up(tallies: Tallies, id: TurnId, slot: Slot) -> ByMove<ByCard<Gain>> {
  round = turns[id].betting.round
  var gains: ByMove<ByCard<Gain>> = [[0; lanes]; 3]
  for done, one in tallies {
    invariant every m in 0..3 {
      every card in 0..lanes { gains[m][card].abs() <= done * max_entry }
    }

    if spots.slot_of(round, one.tankard) != slot { continue }
    for m in 0..3 {
      for card in 0..lanes { gains[m][card] += one.entries[id][m][card] }
    }
  }

  gains
}

// Each time that a total grows, it first loses one part in 2^fade. At `max_weight`, even the
// slowest fade takes away more than any gain can add, so training needs no limit on its length.
pub const slowest_fade = 19
pub type Fade = Int where 0 <= it <= slowest_fade

// Early play is poor, so the average favors roughly the latest quarter of the training.
pub fn play_fade(iterations: Count) -> Fade {
  (u64(iterations).bit_width() - 4).clamp(0, slowest_fade)
}

// A regret that would be negative is forgotten, which is the "plus" of CFR+.
inline fn absorb(edit totals: ByCard<ByMove<Weight>>, gains: ByMove<ByCard<Gain>>, fade: Fade) {
  for card in 0..lanes {
    for m in 0..3 {
      total = totals[card][m]
      totals[card][m] = max(total - (total >> fade) + gains[m][card], 0)
    }
  }
}

// Plays each move in proportion to the regret for not having played it.
inline fn match_regrets(lessons: Lessons, turn: Turn, edit by_card: ByCard<Chances>) {
  for card in 1..=top_card {
    by_card[card] = chances.in_proportion(lessons.regrets[card], turn.betting)
  }
}
