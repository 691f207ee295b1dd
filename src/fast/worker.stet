// One thread's share of the training, which is all the deals that have some of the tankards.
//
// The first round has a lane for each of those tankards. The second has one for each route to it
// and each tankard, in that order, and the last has the same lanes again for each route through the
// second.
import ../brim { Card, Round, Seat }
import ../spots
import ../training { AllLessons }
import ../tree { TurnId }
import ./common { Cell, Common, Gains, Share, cell_count }
import ./early_round
import ./grid { ByRank, Grid, Rank, Stakes, card_of, rank_count }
import ./last_round { Side }
import ./layout { ByRoute, Spot, route_count }
import ./learning { ByChoice, Fading, Odds, choice_count }
import ./vec { Lane, Vec, all, by_lane, width }

// Eight subgames of an early round. `cells` has each one's common spots, from which `odds` and
// `starts` are copied.
type Block {
  stake: Vec,
  cells: ByRank<[Cell; width]>,
  odds: [ByRank<Odds>; 2],
  starts: ByRank<Vec>,
}

// Eight subgames of the last round.
type LastBlock { stake: Vec, sides: [Side; 2] }

spec fn LastBlock.is_under(self, peak: Vec) -> Bool {
  @sides[0].is_under(peak) and @sides[1].is_under(peak)
}

// The worker's gains have a vector for each rank and each lane of a block. Those that add up to a
// cell's are named by `sources`, from the cell's entry in `starts` up to the next one's.
type Transfers { starts: [u16; cell_count + 1], sources: List<u16> }
  claim every cell in 0..=cell_count { @starts[cell] <= @sources.size }

type TankardCount = Int where 1 <= it <= brim.top_card

pub type Worker {
  tankards: Share,
  pub readonly common: Common,
  blind: List<Block>,
  knocked: List<Block>,
  last_blocks: List<LastBlock>,
  gains: List<Vec>,
  transfers: Transfers,
  peak: Vec,
  values: Values,
  scratch: Scratch,
}
  claim @blind.size == @tankards.size.ceil_div(width)
  claim @knocked.size == (route_count * @tankards.size).ceil_div(width)
  claim @last_blocks.size == route_count * @knocked.size
  claim @gains.size == (@blind.size + @knocked.size) * block_size
  claim every source in @transfers.sources { source < @gains.size }
  claim all(0.0).is_at_most(@peak)
    and every last_block in @last_blocks { last_block.is_under(@peak) }
  // A regret that has once been too large is never forgotten.
  claim every method { (old self).is_exact() or not @is_exact() }

// The second round's values, by the learner's rank, the rival's, and then the lane. The first round
// reads a vector for each route, which may run on into lanes that it doesn't use, so there's a
// `window` of room after every start.
type Values { numbers: List<F64>, lanes: LaneCount, tankards: TankardCount }
  claim @numbers.size == rank_count * rank_count * @lanes + window

type LaneCount = Int where 0 <= it <= window
const window = 64

inline fn Values.start(self, own: Rank, rival: Rank) -> Int { (own * rank_count + rival) * @lanes }

type Scratch {
  starts: ByRoute<ByRank<Vec>>,
  last_values: GridByRoute,
  early: early_round.Scratch,
  last: last_round.Scratch,
}

type GridByRoute = List<Grid> where it.size == route_count

// A subgame, and for the second round's, the route to it.
data Subgame { root: TurnId, tankard: Card, route: layout.Route? }

fn subgames(tankards: Share, round: Round) -> List<Subgame> {
  claim result.size == tankards.size * (if round is :blind { 1 } else { route_count })

  // So every one of the tankards has just one lane for each way to the round.
  claim every i, tankard in tankards {
    if round is :blind {
      result[i].tankard == tankard and result[i].route is none
    } else {
      every route in 0..route_count {
        game = result[route * tankards.size + i]
        game.tankard == tankard and game.route == route
      }
    }
  }

  if round is :blind {
    return tankards.map(tankard => Subgame { root: tree.opening, tankard, route: none })
  }

  List.filled_by(route_count * tankards.size, lane => {
    route = lane / tankards.size
    Subgame {
      root: layout.after(tree.opening, route),
      tankard: tankards[lane % tankards.size],
      route,
    }
  })
}

fn Subgame.cell(self, rank: Rank) -> Cell {
  card = card_of(rank, @tankard)
  route = @route else return common.blind_cell(card)
  common.knocked_cell(@tankard, route, card)
}

fn Subgame.last_spot(self, root: TurnId, rank: Rank) -> Spot {
  Spot {
    root,
    slot: spots.slot_of(brim.default_rules, :turned, @tankard),
    card: card_of(rank, @tankard),
  }
}

// `shares` has each thread's tankards, and this is the thread whose number is `own`.
pub fn Worker.load(lessons: AllLessons, shares: [Share], own: Int) -> Worker {
  require 0 <= own < shares.size
  proved require layout.plays_fit(lessons)
  claim result.common.threads == shares.size

  tankards = shares[own]
  (blind, knocked) = (subgames(tankards, :blind), subgames(tankards, :knocked))
  var peak = all(0.0)
  last_blocks = load_last_blocks(lessons, knocked, edit peak)
  lanes = knocked.size.round_up(width)
  Worker {
    tankards,
    common: Common.load(lessons, shares, own),
    blind: blocks_of(blind),
    knocked: blocks_of(knocked),
    last_blocks,
    gains: List.filled((blind.size.round_up(width) + lanes) * rank_count, all(0.0)),
    transfers: plan_transfers(blind, knocked),
    peak,
    values: Values {
      numbers: List.filled(rank_count * rank_count * lanes + window, 0.0),
      lanes,
      tankards: tankards.size,
    },
    scratch: Scratch {
      starts: [[all(0.0); rank_count]; route_count],
      last_values: List.filled(route_count, [[all(0.0); rank_count]; rank_count]),
      early: early_round.Scratch.new(),
      last: last_round.Scratch.new(),
    },
  }
}

fn blocks_of(games: [Subgame]) -> List<Block> {
  claim result.size == games.size.ceil_div(width)

  List.filled_by(games.size.ceil_div(width), i => Block.new(games.chunk_up_to(i, width)))
}

fn Block.new(games: [Subgame]) -> Block {
  require games.size <= width

  var block = Block {
    stake: all(0.0),
    cells: [[common.unused; width]; rank_count],
    odds: [[Odds.zero(); rank_count]; 2],
    starts: [all(0.0); rank_count],
  }

  for lane, game in games {
    block.stake.lanes[lane] = layout.stake(game.root)
    for rank in 0..rank_count { block.cells[rank][lane] = game.cell(rank) }
  }

  block
}

// Returns those that follow each of the second round's blocks in turn, by route.
fn load_last_blocks(lessons: AllLessons, games: [Subgame], edit peak: Vec) -> List<LastBlock> {
  proved require layout.plays_fit(lessons)
  claim result.size == games.size.ceil_div(width) * route_count
  proved require all(0.0).is_at_most(peak)
  claim all(0.0).is_at_most(peak) and every last_block in result { last_block.is_under(peak) }

  count = games.size.ceil_div(width) * route_count
  var last_blocks = List<LastBlock>()
  last_blocks.reserve(count)
  for i in 0..count {
    invariant last_blocks.size == i
    invariant all(0.0).is_at_most(peak)
      and every last_block in last_blocks { last_block.is_under(peak) }

    var last_block =
      LastBlock.load(lessons, games.chunk_up_to(i / route_count, width), i % route_count)
    spec before = peak
    for seat, edit side in last_block.sides {
      invariant before.is_at_most(peak) and last_block.is_positive()
      invariant every done in 0..seat { last_block.sides[done].is_under(peak) }

      peak = peak.at_least(learning.match_all(side.regrets, edit side.odds))
    }

    prove last_block.is_under(peak)
    last_blocks.push(last_block)
  }

  last_blocks
}

// Its odds are left for the caller to work out.
fn LastBlock.load(lessons: AllLessons, games: [Subgame], route: layout.Route) -> LastBlock {
  require games.size <= width
  proved require layout.plays_fit(lessons)
  claim result.is_positive()

  blank = Side {
    regrets: [layout.no_regrets(); rank_count],
    odds: [Odds.zero(); rank_count],
    plays: [layout.no_plays(); rank_count],
  }

  var last_block = LastBlock { stake: all(0.0), sides: [blank; 2] }
  for lane, game in games {
    invariant last_block.is_positive()

    root = layout.after(game.root, route)
    last_block.stake.lanes[lane] = layout.stake(root)
    for rank in 0..rank_count {
      spot = game.last_spot(root, rank)
      for seat, edit side in last_block.sides {
        layout.load(lessons, spot, seat, lane, edit side.regrets[rank], edit side.plays[rank])
      }
    }
  }

  last_block
}

spec fn LastBlock.is_positive(self) -> Bool { @sides[0].is_positive() and @sides[1].is_positive() }

pub fn Worker.store(self, edit lessons: AllLessons) {
  proved require @is_exact()

  @common.store(edit lessons)
  games = subgames(@tankards, :knocked)
  for i, last_block in @last_blocks {
    for lane, game in games.chunk_up_to(i / route_count, width) {
      root = layout.after(game.root, i % route_count)
      for rank in 0..rank_count {
        spot = game.last_spot(root, rank)
        for seat, side in last_block.sides {
          layout.store(edit lessons, spot, seat, lane, side.regrets[rank], side.plays[rank])
        }
      }
    }
  }
}

const block_size = rank_count * width

// In `gains`, the first round's blocks come before the second's.
fn plan_transfers(blind: [Subgame], knocked: [Subgame]) -> Transfers {
  require blind.size <= window, knocked.size <= window
  spec gain_count = (blind.size.ceil_div(width) + knocked.size.ceil_div(width)) * block_size
  claim every source in result.sources { source < gain_count }

  var pairs = List<(Cell, u16)>()
  for (first, games) in [(0, blind), (blind.size.ceil_div(width), knocked)] {
    for i, game in games {
      for rank in 0..rank_count {
        pairs.push(
          (game.cell(rank), u16((first + i / width) * block_size + rank * width + i % width))
        )
      }
    }
  }

  pairs.sort()
  var starts = [u16(0); cell_count + 1]
  for cell in 0..=cell_count {
    starts[cell] = u16(pairs.partition_point(pair => Int(pair.0) < cell))
  }

  Transfers { starts, sources: pairs.map(pair => pair.1) }
}

// Readies a worker whose first iteration has this learner. After that, the learner's odds are
// always those that were fetched when it was the rival.
pub fn Worker.begin(edit self, learner: Seat) { @follow_rival(learner.other(), none) }

simd fn Worker.follow_rival(edit self, learner: Seat, fading: Fading?) {
  @common.follow_rival(learner, fading)
  fetch(edit @knocked, learner.other(), @common)
  fetch(edit @blind, learner.other(), @common)
}

// Returns whether the regrets have always been small enough for the floats to be exact.
pub fn Worker.is_exact(self) -> Bool {
  spec limit = all(F64(learning.max_regret_sum))
  claim if result {
    @common.is_under(limit) and every last_block in @last_blocks { last_block.is_under(limit) }
  }

  @peak.at_least(@common.peak).lanes.all(peak => peak <= F64(learning.max_regret_sum))
}

// Adds up what all the threads gathered in the iteration before.
pub fn Worker.learn(edit self, learner: Seat, gathered: [Gains]) {
  proved require gathered.size == @common.threads

  @common.learn(learner, gathered)
}

// Plays this thread's deals, and sets its gains for the common spots.
pub fn Worker.play(edit self, learner: Seat, fading: Fading, edit gathered: Gains) {
  @follow_rival(learner, fading)
  edit scratch = @scratch
  for i, block in @knocked {
    find_starts(learner, block.starts, block.odds[Int(learner.other())], edit scratch.starts)
    for route, edit last_block in @last_blocks.chunk(i, route_count) {
      peak = last_round.play(
        learner,
        last_block.stake,
        scratch.starts[route],
        fading,
        edit last_block.sides,
        edit scratch.last_values[route],
        edit scratch.last,
      )
      @peak = @peak.at_least(peak)
    }

    edit gains = @gains.chunk(@blind.size + i, block_size)
    play_knocked(learner, block, block.starts, i, edit @values, edit gains, edit scratch)
  }

  for i, block in @blind {
    edit gains = @gains.chunk(i, block_size)
    play_blind(learner, block, block.starts, i, @values, edit gains, edit scratch)
  }

  transfer(@transfers, @gains, edit @common, edit gathered)
}

// Copies the seat's odds from the common spots, along with the chance that it plays to them.
inline fn fetch(edit blocks: [Block], seat: Seat, shared: Common) {
  for edit block in blocks {
    for rank, cells in block.cells {
      var rows = [all(0.0); width]
      for k in 0..width { rows[k] = shared.rival[Int(cells[k])] }
      chances = common.OddsAndStart.of_cells(rows)
      block.odds[Int(seat)][rank] = chances.odds
      block.starts[rank] = chances.start
    }
  }
}

simd fn find_starts(learner: Seat, starts: [Vec], odds: [Odds], edit later: ByRoute<ByRank<Vec>>) {
  require starts.size == rank_count, odds.size == rank_count

  as_constant(learner, seat => {
    for rank, start in starts {
      onward = early_round.onward(start, odds[rank], seat)
      for route in 0..route_count { later[route][rank] = onward[route] }
    }
  })
}

// `starts` is `block.starts`, passed as a slice so that its size isn't a constant here. With the
// array, the loops over it are unrolled, which adds a megabyte of code and slows training down.
simd fn play_knocked(
  learner: Seat,
  block: Block,
  starts: [Vec],
  index: Int,
  edit values: Values,
  edit gains: [Vec],
  edit scratch: Scratch,
) {
  require starts.size == rank_count, gains.size == block_size, 0 <= index < window / width

  as_constant(learner, seat => {
    early_round.gather(
      seat,
      Stakes.of(block.stake, :knocked),
      starts,
      block.odds,
      edit gains,
      edit scratch.early,
      (route, own, rival) => scratch.last_values[route][own][rival],
      (own, rival, value) => {
        at = values.start(own, rival) + index * width
        edit lanes = values.numbers[at..at + width]
        for k in 0..width { lanes[k] = value.lanes[k] }
      },
    )
  })
}

// `starts` is `block.starts`, for the same reason as in `play_knocked`.
simd fn play_blind(
  learner: Seat,
  block: Block,
  starts: [Vec],
  index: Int,
  values: Values,
  edit gains: [Vec],
  edit scratch: Scratch,
) {
  require starts.size == rank_count, gains.size == block_size, 0 <= index < 2

  as_constant(learner, seat => {
    early_round.gather(
      seat,
      Stakes.of(block.stake, :blind),
      starts,
      block.odds,
      edit gains,
      edit scratch.early,
      (route, own, rival) => {
        at = values.start(own, rival)
        lanes = values.numbers[at..at + window]
        by_lane(k => lanes[route * values.tankards + index * width + k])
      },
      (_, _, _) => {},
    )
  })
}

// Makes a copy of the code for each seat.
inline fn as_constant(seat: Seat, run: fn(Seat)) {
  if seat is :first { run(:first) } else { run(:second) }
}

simd fn transfer(plan: Transfers, gains: [Vec], edit shared: Common, edit gathered: Gains) {
  proved require every source in plan.sources { source < gains.size }

  shared.gather(edit gathered, cell => {
    var sum = all(0.0)
    for at in plan.starts[cell]..plan.starts[cell + 1] { sum += gains[Int(plan.sources[Int(at)])] }
    sum
  })
}
