// The spots of the first two rounds, which several tankards have in common. Each thread keeps its
// own copy of those that it needs, and adds up every thread's gains for them. That repeats a little
// work, but the threads then only have to meet once in an iteration.
import ../brim { Card, Seat, top_card }
import ../spots
import ../training { AllLessons }
import ../tree { TurnId }
import ./early_round
import ./layout { Route, Spot, route_count }
import ./learning { ByChoice, Fading, Odds, Reach, choice_count, rounder }
import ./vec { Lane, Vec, all, by_lane, width }

// The first round has a lane for each card. Then each knock has one for each route and card.
const blind_rows = 2
const knock_rows = 7
const knock_count = 3
pub const row_count = blind_rows + knock_count * knock_rows
pub type Row = Int where 0 <= it < row_count

pub data Cell { row: Row, lane: Lane }

// Nobody plays to this cell, so it suits a lane that has no subgame.
pub const unused = cell_at(0, top_card)

pub fn blind_cell(card: Card) -> Cell { cell_at(0, card - 1) }

pub fn knocked_cell(tankard: Card, route: Route, card: Card) -> Cell {
  cell_at(first_row(tankard), route * top_card + card - 1)
}

fn first_row(tankard: Card) -> Row { blind_rows + spots.slot_of(:knocked, tankard) * knock_rows }

fn cell_at(first: Row, lane: Int) -> Cell { Cell { row: first + lane / width, lane: lane % width } }

// Returns whether deals with this tankard play to the spots in this row.
pub fn is_reached(row: Row, tankard: Card) -> Bool {
  row < blind_rows or first_row(tankard) <= row < first_row(tankard) + knock_rows
}

// One thread's gains in one iteration.
pub type Gains = [ByChoice<Vec>; row_count]

pub fn no_gains() -> Gains { [[all(0.0); choice_count]; row_count] }

// What a thread needs to play by. `start` is the chance that the rival plays to the round.
pub data Chances { odds: [Odds; 2], start: Vec }

// `threads` are the ones that have gains for the row, and `tankards` counts those that each lane's
// card can be dealt with.
type Totals {
  row: Row,
  threads: List<Int>,
  tankards: Vec,
  regrets: [ByChoice<Vec>; 2],
  plays: [ByChoice<Vec>; 2],
}

// `peak` is the largest sum of one turn's regrets so far.
pub type Common {
  pub readonly chances: [Chances; row_count],
  pub readonly peak: Vec,
  totals: List<Totals>,
}

// `shares` has each thread's tankards, and this copy is for the thread whose number is `own`.
pub fn Common.load(lessons: AllLessons, shares: [List<Card>], own: Int) -> Common {
  zero = all(0.0)
  odds = Odds { bet: zero, fold: zero, raise: zero, last_call: zero }
  var common = Common {
    chances: [Chances { odds: [odds; 2], start: zero }; row_count],
    peak: zero,
    totals: [],
  }

  for row in 0..row_count {
    threads = List
      .filled_by(shares.size, i => i)
      .filter(i => shares[i].any(tankard => is_reached(row, tankard)))
    if not threads.has(own) { continue }
    var totals = Totals {
      row,
      threads,
      tankards: by_lane(k => F64(tankard_count(Cell { row, lane: k }))),
      regrets: [layout.no_regrets(); 2],
      plays: [layout.no_plays(); 2],
    }

    for seat in 0..2 {
      for lane in 0..width {
        spot = spot_at(Cell { row, lane }) else continue
        layout.load(lessons, spot, seat, lane, edit totals.regrets[seat], edit totals.plays[seat])
      }

      common.chances[row].odds[seat] =
        learning.match_regrets(totals.regrets[seat], edit common.peak)
    }

    common.totals.push(totals)
  }

  for card in 1..=top_card {
    cell = blind_cell(card)
    common.chances[cell.row].start.lanes[cell.lane] = 1.0
  }

  common
}

pub fn Common.store(self, edit lessons: AllLessons) {
  for totals in @totals {
    for lane in 0..width {
      spot = spot_at(Cell { row: totals.row, lane }) else continue
      for seat in 0..2 {
        layout.store(edit lessons, spot, seat, lane, totals.regrets[seat], totals.plays[seat])
      }
    }
  }
}

fn spot_at(cell: Cell) -> Spot? {
  if cell.row < blind_rows {
    card = try Card.of(cell.row * width + cell.lane + 1)
    return Spot { root: tree.opening, slot: 0, card }
  }

  lane = (cell.row - blind_rows) % knock_rows * width + cell.lane
  root = layout.after(tree.opening, try Route.of(lane / top_card))
  Spot { root, slot: (cell.row - blind_rows) / knock_rows, card: lane % top_card + 1 }
}

fn tankard_count(cell: Cell) -> Int {
  spot = spot_at(cell) else return 0
  var count = 0
  for tankard in 1..=top_card {
    count += Int(tankard != spot.card and is_reached(cell.row, tankard))
  }

  count
}

// Adds up the threads' gains, and brings the regrets and odds of the seat that made them up to
// date.
pub simd fn Common.learn(edit self, learner: Seat, gathered: [Gains]) {
  seat = Int(learner)
  var peak = @peak
  for edit totals in @totals {
    var gains = [all(rounder); choice_count]
    for thread in totals.threads {
      own = gathered[thread][totals.row]
      for choice in 0..choice_count { gains[choice] += own[choice] }
    }

    learning.absorb(edit totals.regrets[seat], gains)
    @chances[totals.row].odds[seat] = learning.match_regrets(totals.regrets[seat], edit peak)
  }

  @peak = peak
}

// Works out how the rival plays into the second round, and adds to its plays. Those don't depend on
// the learner's card, so they needn't be gathered.
pub simd fn Common.follow_rival(edit self, learner: Seat, fading: Fading) {
  rival = Int(learner.other())

  // Each route's last lanes are empty, and the next route is written over them.
  var starts = [0.0; (route_count - 1) * top_card + blind_rows * width]
  first = early_round.onward(@chances[0].start, @chances[0].odds[rival], learner)
  second = early_round.onward(@chances[1].start, @chances[1].odds[rival], learner)
  for route in 0..route_count {
    for k in 0..width { starts[route * top_card + k] = first[route].lanes[k] }
    for k in 0..width {
      starts[route * top_card + width + k] = second[route].lanes[k]
    }
  }

  for edit totals in @totals {
    edit chances = @chances[totals.row]
    if totals.row >= blind_rows {
      at = (totals.row - blind_rows) % knock_rows * width
      chances.start = by_lane(k => starts[at + k])
    }

    (start, odds, tankards) = (chances.start, chances.odds[rival], totals.tankards)
    edit plays = totals.plays[rival]
    learning.each_choice(start, Reach.of(start, odds, learner), odds, (choice, before, chance) => {
      plays[choice] = fading.add_plays(plays[choice], before, chance, tankards)
    })
  }
}
