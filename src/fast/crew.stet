// Trains on vectors, with the tankards divided among threads, and gives exactly the player that
// `Player.plain_train_to` does.
import parallel
import ../brim { Card, Round, top_card }
import ../spots { Lane, Slot, lanes, max_slots }
import ../training { AllLessons, Count, Lessons }
import ../tree { TurnId, turn_count, turns }
import ./common { Share }
import ./learning { Fading, max_plays, max_regret_sum }
import ./worker { Worker }
import ./layout

// Plays the iterations in `from..to`. If any total is or becomes too large for a float to be exact,
// it returns false and leaves the lessons as they were.
pub fn train(edit lessons: AllLessons, from: Count, to: Count, threads: Int) -> Bool {
  require from < to, threads >= 1
  claim result or lessons == old lessons
  claim if result { fits(old lessons) }

  if not fits(lessons) { return false }
  shares = divide(threads)
  var workers = List.filled_by(shares.size, own => Worker.load(lessons, shares, own))
  for edit one in workers { one.begin(training.learner_in(from)) }

  // While the threads read one iteration's gains, they write the next one's.
  var gathered = List.filled(shares.size, common.no_gains()), gathering = copy gathered
  for iteration in from..to {
    learner = training.learner_in(iteration)
    fading = Fading(training.play_fade(iteration + 1))
    parallel.each_index(workers.size, own => {
      if iteration > from { workers[own].learn(learner.other(), gathered) }
      workers[own].play(learner, fading, edit gathering[own])
    })

    swap(edit gathered, edit gathering)
  }

  for edit one in workers { one.learn(training.learner_in(to - 1), gathered) }
  if not workers.all(one => one.is_exact()) { return false }
  for one in workers { one.store(edit lessons) }
  true
}

// Returns each thread's tankards. Three of them fill two vectors and two still need both, so more
// than four threads don't help until there's one for each tankard. Threads pass gains to those that
// have the same knock, so a knock is kept together where it can be. The caller's thread starts a
// little before the others, so it gets the share that has most to pass.
table divide(threads: Int) -> List<Share> {
  1      => [[1, 2, 3, 4, 5, 6, 7, 8, 9, 10, 11]]
  2      => [[1, 2, 3, 4, 5], [6, 7, 8, 9, 10, 11]]
  3      => [[1, 2, 3, 4], [5, 6, 7], [8, 9, 10, 11]]
  4..=10 => [[4, 11], [1, 2, 3], [5, 6, 7], [8, 9, 10]]
  else   => [[1], [2], [3], [4], [5], [6], [7], [8], [9], [10], [11]]
}

// However many threads there are, every tankard's deals go to exactly one of them.
pub proof fn every_tankard_has_one_share(threads: Int, tankard: Card) {
  require threads >= 1
  claim 1 <= divide(threads).size <= threads
  claim divide(threads).sum(share => share.count(card => card == tankard)) == 1
}

// Workers have no room for totals of an illegal move, or an impossible card or clue, which training
// never makes but a save can hold.
fn fits(lessons: AllLessons) -> Bool {
  claim result == every id in 0..turn_count { has_room(lessons, id) }
  claim if result { layout.plays_fit(lessons) }

  for id in 0..turn_count {
    for slot in 0..max_slots {
      if not spot_fits(lessons[id][slot], id, slot) { return false }
    }
  }

  true
}

fn spot_fits(spot: Lessons, id: TurnId, slot: Slot) -> Bool {
  claim result == has_room_at(spot, id, slot)

  round = turns[id].betting.round
  is_clue = slot < spots.slot_count(round)
  every card in 0..lanes {
    is_dealt = is_clue and card > 0 and not (round is :turned and card == slot + 1)
    every m in 0..3 {
      is_used = is_dealt and turns[id].next[m] is not :illegal
      spot.regrets[card][m] <= (if is_used { max_regret_sum } else { 0 })
        and spot.plays[card][m] <= (if is_used { max_plays } else { 0 })
    }
  }
}

spec fn has_room(lessons: AllLessons, id: TurnId) -> Bool {
  every slot in 0..max_slots { has_room_at(lessons[id][slot], id, slot) }
}

// No total is over its limit, and each is 0 unless a deal can lead to that move.
spec fn has_room_at(spot: Lessons, id: TurnId, slot: Slot) -> Bool {
  every card in 0..lanes {
    every m in 0..3 {
      (regret, plays) = (spot.regrets[card][m], spot.plays[card][m])
      can_be = can_hold(turns[id].betting.round, slot, card) and turns[id].next[m] is not :illegal
      regret <= max_regret_sum and plays <= max_plays and (can_be or regret + plays == 0)
    }
  }
}

spec fn can_hold(round: Round, slot: Slot, card: Lane) -> Bool {
  claim result
    == (card > 0 and slot < spots.slot_count(round) and not (round is :turned and card == slot + 1))

  card > 0 and any tankard in 1..=top_card {
    tankard != card and spots.slot_of(brim.default_rules, round, tankard) == slot
  }
}
