// Trains on vectors, with the tankards divided among threads, and gives exactly the player that
// `Player.plain_train_to` does.
import parallel
import ../brim { Card, Move, top_card }
import ../spots { lanes }
import ../training { AllLessons, Count }
import ../tree { turns }
import ./common
import ./learning { Fading, max_plays, max_regrets }
import ./worker { Worker }

// Plays the iterations in `from..to`. If any total is or becomes too large for a float to be exact,
// it returns false and leaves the lessons as they were.
pub fn train(edit lessons: AllLessons, from: Count, to: Count, threads: Int) -> Bool {
  require from < to, threads >= 1

  if not fits(lessons) { return false }
  shares = divide(threads)
  var workers = parallel.filled_by(shares.size, own => Worker.load(lessons, shares, own))

  // While the threads read one iteration's gains, they write the next one's.
  var gathered = List.filled(shares.size, common.no_gains()), gathering = copy gathered
  for iteration in from..to {
    learner = training.learner_in(iteration)
    fading = Fading(training.play_fade(iteration + 1))
    parallel.each_index(workers.size, own => {
      if iteration > from { workers[own].learn(learner.other(), gathered) }
      workers[own].play(learner, fading, edit gathering[own])
    })

    swap(edit gathered, edit gathering)
  }

  for edit one in workers { one.learn(training.learner_in(to - 1), gathered) }
  if not workers.all(one => one.is_exact()) { return false }
  for one in workers { one.store(edit lessons) }
  true
}

// Returns each thread's tankards.
fn divide(threads: Int) -> List<List<Card>> {
  require threads >= 1

  count = min(threads, top_card)
  List.filled_by(count, share => {
    (low, high) = (share * top_card / count, (share + 1) * top_card / count)
    List.filled_by(high - low, i => low + i + 1)
  })
}

// Workers have no room for totals of an illegal move or an impossible card, which training never
// makes but a save can hold.
fn fits(lessons: AllLessons) -> Bool {
  for id, turn in turns {
    round = turn.betting.round
    for slot in 0..spots.slot_count(round) {
      spot = lessons[id][slot]
      for card in 0..lanes {
        is_dealt = card > 0 and not (round is :turned and card == slot + 1)
        for m in 0..3 {
          is_used = is_dealt and turn.next[m] is not :illegal
          if spot.regrets[card][m] > (if is_used { max_regrets } else { 0 }) { return false }
          if spot.plays[card][m] > (if is_used { max_plays } else { 0 }) { return false }
        }
      }
    }
  }

  true
}
