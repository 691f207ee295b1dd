import ../sample_players { trained }
import ../training { Player }

const every_tankard: Share = List.filled_by(top_card, i => i + 1)

fn spot_of(cell: Cell) -> Spot? { spot_at(Int(cell) / width, Int(cell) % width) }

test "each cell is the spot that it's named for" {
  expect spot_of(unused) is none
  for card in 1..=top_card {
    expect spot_of(blind_cell(card)) == Spot { root: tree.opening, slot: 0, card }
    for tankard in 1..=top_card {
      for route in 0..route_count {
        cell = knocked_cell(tankard, route, card)
        root = layout.after(tree.opening, route)
        expect spot_of(cell)
          == Spot { root, slot: spots.slot_of(brim.default_rules, :knocked, tankard), card }
        expect is_reached(Int(cell) / width, tankard)
      }
    }
  }
}

test "the rival's plays grow as they do in whole numbers" {
  learner = each(Seat.all)
  (before, after) = (trained(40 + Int(learner)), trained(41 + Int(learner)))
  var common = Common.load(before.lessons, [every_tankard], 0)
  var lessons: AllLessons = copy before.lessons
  common.follow_rival(learner, Fading(2))
  common.store(edit lessons)
  for id, turn in tree.turns {
    if turn.betting.round is :turned { continue }
    for slot in 0..spots.slot_count(turn.betting.round) {
      expect lessons[id][slot].plays == after.lessons[id][slot].plays
      expect lessons[id][slot].regrets == before.lessons[id][slot].regrets
    }
  }
}

test "a thread adds up the gains of all the threads that share its spots, and no others" {
  var gathered = [no_gains(); 3], lessons: AllLessons = Player.new().lessons
  shares: List<Share> = [[1, 2], [3, 4, 5], [6, 7, 8, 9, 10, 11]]
  var copies = List.filled_by(3, thread => Common.load(lessons, shares, thread))
  for thread, gain in [5.0, -2.0, 100.0] {
    copies[thread].gather(edit gathered[thread], cell => {
      is_gaining = cell == blind_cell(9) or cell == knocked_cell(3, 2, 9)
      by_lane(choice => if is_gaining and choice == learning.bet { gain } else { 0.0 })
    })
  }

  edit common = copies[each(0, 1)]
  common.learn(:first, gathered)
  common.store(edit lessons)
  expect lessons[tree.opening][0].regrets[9] == [0, 0, 103]
  expect lessons[layout.after(tree.opening, 2)][0].regrets[9] == [0, 0, 3]

  common.follow_rival(:second, none)
  expect OddsAndStart.of_cells([common.rival[Int(blind_cell(9))]; width]).odds.bet == all(1.0)
}
