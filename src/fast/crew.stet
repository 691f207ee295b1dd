// Trains on vectors, with the tankards divided among threads, and gives exactly the player that
// `Player.plain_train_to` does.
import parallel
import ../brim { Card, Move, top_card }
import ../spots { lanes }
import ../training { AllLessons, Count }
import ../tree { turns }
import ./common
import ./learning { Fading, max_plays, max_regrets }
import ./worker { Worker }

// Plays the iterations in `from..to`. If any total is or becomes too large for a float to be exact,
// it returns false and leaves the lessons as they were.
pub fn train(edit lessons: AllLessons, from: Count, to: Count, threads: Int) -> Bool {
  require from < to, threads >= 1

  if not fits(lessons) { return false }
  shares = divide(threads)
  var workers = List.filled_by(shares.size, own => Worker.load(lessons, shares, own))
  for edit one in workers { one.begin(training.learner_in(from)) }

  // While the threads read one iteration's gains, they write the next one's.
  var gathered = List.filled(shares.size, common.no_gains()), gathering = copy gathered
  for iteration in from..to {
    learner = training.learner_in(iteration)
    fading = Fading(training.play_fade(iteration + 1))
    parallel.each_index(workers.size, own => {
      if iteration > from { workers[own].learn(learner.other(), gathered) }
      workers[own].play(learner, fading, edit gathering[own])
    })

    swap(edit gathered, edit gathering)
  }

  for edit one in workers { one.learn(training.learner_in(to - 1), gathered) }
  if not workers.all(one => one.is_exact()) { return false }
  for one in workers { one.store(edit lessons) }
  true
}

// Returns each thread's tankards. Three of them fill two vectors and two still need both, so more
// than four threads don't help until there's one for each tankard. Threads pass gains to those that
// have the same knock, so a knock is kept together where it can be. The caller's thread starts a
// little before the others, so it gets the share that has most to pass.
table divide(threads: Int) -> List<List<Card>> {
  1      => [[1, 2, 3, 4, 5, 6, 7, 8, 9, 10, 11]]
  2      => [[1, 2, 3, 4, 5], [6, 7, 8, 9, 10, 11]]
  3      => [[1, 2, 3, 4], [5, 6, 7], [8, 9, 10, 11]]
  4..=10 => [[4, 11], [1, 2, 3], [5, 6, 7], [8, 9, 10]]
  else   => [[1], [2], [3], [4], [5], [6], [7], [8], [9], [10], [11]]
}

// However many threads there are, every tankard's deals go to exactly one of them.
pub proof fn every_tankard_has_one_share(threads: Int, tankard: Card) {
  require threads >= 1
  claim 1 <= divide(threads).size <= threads
  claim divide(threads).sum(share => share.count(card => card == tankard)) == 1
}

// Workers have no room for totals of an illegal move or an impossible card, which training never
// makes but a save can hold.
fn fits(lessons: AllLessons) -> Bool {
  for id, turn in turns {
    round = turn.betting.round
    for slot in 0..spots.slot_count(round) {
      spot = lessons[id][slot]
      for card in 0..lanes {
        is_dealt = card > 0 and not (round is :turned and card == slot + 1)
        for m in 0..3 {
          is_used = is_dealt and turn.next[m] is not :illegal
          if spot.regrets[card][m] > (if is_used { max_regrets } else { 0 }) { return false }
          if spot.plays[card][m] > (if is_used { max_plays } else { 0 }) { return false }
        }
      }
    }
  }

  true
}
