// The spots of the first two rounds, which several tankards have in common. Each thread keeps its
// own copy of those that it needs, and adds up every thread's gains for them. That repeats a little
// work, but the threads then only have to meet once in an iteration.
import ../brim { Card, Seat, top_card }
import ../spots
import ../training { AllLessons }
import ../tree { TurnId }
import ./early_round
import ./layout { Route, Spot, route_count }
import ./learning { ByChoice, Fading, Odds, Reach, choice_count, rounder }
import ./parcel { Parcel }
import ./vec { Lane, Vec, all, by_lane, transposed, width }

// The first round has a lane for each card. Then each knock has one for each route and card.
const blind_rows = 2
const knock_rows = 7
const knock_count = 3
pub const row_count = blind_rows + knock_count * knock_rows
pub type Row = Int where 0 <= it < row_count

// A lane of a row, numbered through all the rows.
pub const cell_count = row_count * width
pub type Cell = u8 where it < cell_count

// Nobody plays to this cell, so it suits a lane that has no subgame.
pub const unused: Cell = top_card

pub fn blind_cell(card: Card) -> Cell { u8(card - 1) }

pub fn knocked_cell(tankard: Card, route: Route, card: Card) -> Cell {
  u8(first_row(tankard) * width + route * top_card + card - 1)
}

fn first_row(tankard: Card) -> Row {
  blind_rows + spots.slot_of(brim.default_rules, :knocked, tankard) * knock_rows
}

// Returns whether deals with this tankard play to the spots in this row.
pub fn is_reached(row: Row, tankard: Card) -> Bool {
  row < blind_rows or first_row(tankard) <= row < first_row(tankard) + knock_rows
}

// One thread's tankards.
pub type Share = List<Card> where 1 <= it.size <= top_card

// One thread's gains in one iteration, for the rows that other threads have too.
pub type Gains = [Parcel; row_count]

pub fn no_gains() -> Gains { [Parcel.empty(); row_count] }

// `start` is the chance that the seat plays to the round. Workers have these spots in another
// order, so each cell's numbers are passed as a vector of their own, which is quick to pick out.
pub data OddsAndStart { odds: Odds, start: Vec }

pub inline fn OddsAndStart.of_cells(cells: [Vec; width]) -> OddsAndStart {
  rows = transposed(cells)
  OddsAndStart {
    odds: Odds { bet: rows[0], fold: rows[1], raise: rows[2], last_call: rows[3] },
    start: rows[4],
  }
}

inline fn OddsAndStart.by_cell(self) -> [Vec; width] {
  zero = all(0.0)
  transposed([@odds.bet, @odds.fold, @odds.raise, @odds.last_call, @start, zero, zero, zero])
}

// `others` are the other threads that have the row, `tankards` counts those that each lane's card
// can be dealt with, and `gains` are this thread's own.
type Totals {
  row: Row,
  others: List<Int>,
  tankards: Vec,
  gains: ByChoice<Vec>,
  odds: [Odds; 2],
  regrets: [ByChoice<Vec>; 2],
  plays: [ByChoice<Vec>; 2],
}

// `rival` has the chances of the seat that was last followed, and `peak` is the largest sum of one
// turn's regrets so far.
pub type Common {
  pub readonly rival: [Vec; cell_count],
  pub readonly peak: Vec,
  pub readonly threads: Size,
  totals: List<Totals>,
}
  claim @totals.size >= blind_rows
  claim every totals in @totals { totals.others.all(thread => 0 <= thread < @threads) }
  claim all(0.0).is_at_most(@peak) and every totals in @totals { totals.is_under(@peak) }
  claim every method { (old @peak).is_at_most(@peak) }

pub spec fn Common.is_under(self, peak: Vec) -> Bool {
  every totals in @totals { totals.is_under(peak) }
}

spec fn Totals.is_under(self, peak: Vec) -> Bool {
  learning.are_under(@regrets[0], peak) and learning.are_under(@regrets[1], peak)
}

// `shares` has each thread's tankards, and this copy is for the thread whose number is `own`.
pub fn Common.load(lessons: AllLessons, shares: [Share], own: Int) -> Common {
  require 0 <= own < shares.size
  proved require layout.plays_fit(lessons)
  claim result.threads == shares.size

  rows = rows_of(shares[own])
  var loaded = List<Totals>(), peak = all(0.0)
  loaded.reserve(rows.size)
  for row in rows {
    invariant all(0.0).is_at_most(peak) and every totals in loaded { totals.is_under(peak) }

    others = List
      .filled_by(shares.size, i => i)
      .filter(i => i != own and shares[i].any(tankard => is_reached(row, tankard)))
    var totals = Totals {
      row,
      others,
      gains: [all(0.0); choice_count],
      tankards: by_lane(k => F64(tankard_count(row, k))),
      odds: [Odds.zero(); 2],
      regrets: [layout.no_regrets(); 2],
      plays: [layout.no_plays(); 2],
    }

    for seat in 0..2 {
      for lane in 0..width {
        spot = spot_at(row, lane) else continue
        layout.load(lessons, spot, seat, lane, edit totals.regrets[seat], edit totals.plays[seat])
      }
    }

    peak = peak.at_least(learning.match_all(totals.regrets, edit totals.odds))
    loaded.push(totals)
  }

  Common { rival: [all(0.0); cell_count], peak, threads: shares.size, totals: loaded }
}

fn rows_of(share: Share) -> List<Row> {
  claim result.size >= blind_rows

  var rows: List<Row> = List.filled_by(blind_rows, row => row)
  for row in blind_rows..row_count {
    if share.any(tankard => is_reached(row, tankard)) { rows.push(row) }
  }

  rows
}

pub fn Common.store(self, edit lessons: AllLessons) {
  for totals in @totals {
    for lane in 0..width {
      spot = spot_at(totals.row, lane) else continue
      for seat in 0..2 {
        layout.store(edit lessons, spot, seat, lane, totals.regrets[seat], totals.plays[seat])
      }
    }
  }
}

fn spot_at(row: Row, lane: Lane) -> Spot? {
  if row < blind_rows {
    return Spot { root: tree.opening, slot: 0, card: try Card.of(row * width + lane + 1) }
  }

  at = (row - blind_rows) % knock_rows * width + lane
  root = layout.after(tree.opening, try Route.of(at / top_card))
  Spot { root, slot: (row - blind_rows) / knock_rows, card: at % top_card + 1 }
}

fn tankard_count(row: Row, lane: Lane) -> Int {
  spot = spot_at(row, lane) else return 0
  var count = 0
  for tankard in 1..=top_card {
    count += Int(tankard != spot.card and is_reached(row, tankard))
  }

  count
}

// Sets this thread's gains, and packs those that others need. `gains_of` returns a cell's, with a
// lane for each choice.
pub inline fn Common.gather(edit self, edit gathered: Gains, gains_of: fn(Int) -> Vec) {
  for edit totals in @totals {
    var cells = [all(0.0); width]
    for k in 0..width { cells[k] = gains_of(totals.row * width + k) }
    by_choice = transposed(cells)
    for choice in 0..choice_count { totals.gains[choice] = by_choice[choice] }
    if not totals.others.is_empty() { gathered[totals.row].pack(totals.gains) }
  }
}

// Adds up the threads' gains, and brings the regrets and odds of the seat that made them up to
// date.
pub simd fn Common.learn(edit self, learner: Seat, gathered: [Gains]) {
  proved require gathered.size == @threads

  for totals in @totals {
    for thread in totals.others { gathered[thread].prefetch(totals.row) }
  }

  seat = Int(learner)
  var peak = @peak
  for edit totals in @totals {
    invariant @peak.is_at_most(peak) and every each in @totals { each.is_under(peak) }

    var gains = copy totals.gains
    for choice in 0..choice_count { gains[choice] += all(rounder) }
    for thread in totals.others { gathered[thread][totals.row].add_to(edit gains) }
    learning.absorb(edit totals.regrets[seat], gains)
    totals.odds[seat] = learning.match_regrets(totals.regrets[seat], edit peak)
  }

  @peak = peak
}

// Works out how the rival plays to each spot. Given a `fading`, it also adds that to the plays.
pub inline fn Common.follow_rival(edit self, learner: Seat, fading: Fading?) {
  rival = Int(learner.other())
  dealt = [all(1.0), by_lane(k => if width + k < top_card { 1.0 } else { 0.0 })]
  first = early_round.onward(dealt[0], @totals[0].odds[rival], learner)
  second = early_round.onward(dealt[1], @totals[1].odds[rival], learner)

  // Each route's last lanes are empty, and the next route is written over them.
  var starts = [0.0; (route_count - 1) * top_card + blind_rows * width]
  for route in 0..route_count {
    for k in 0..width { starts[route * top_card + k] = first[route].lanes[k] }
    for k in 0..width {
      starts[route * top_card + width + k] = second[route].lanes[k]
    }
  }

  for edit totals in @totals {
    (row, odds, tankards) = (totals.row, totals.odds[rival], totals.tankards)
    start = if row < blind_rows {
      dealt[row]
    } else {
      at = (row - blind_rows) % knock_rows * width
      by_lane(k => starts[at + k])
    }

    cells = OddsAndStart { odds, start }.by_cell()
    for k in 0..width { @rival[row * width + k] = cells[k] }

    // The plays don't depend on the learner's card, so they needn't be gathered.
    rate = fading else continue
    edit plays = totals.plays[rival]
    learning.each_choice(start, Reach.of(start, odds, learner), odds, (choice, before, chance) => {
      plays[choice] = rate.add_plays(plays[choice], before, chance, tankards)
    })
  }
}
