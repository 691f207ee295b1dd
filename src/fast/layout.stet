// Finds a round's turns and moves in the betting tree. A round is named by its first turn,
// or *root*.
import ../brim { Card, Move, Seat }
import ../spots { ByTurn, Slot, lanes, max_slots }
import ../tally { coin }
import ../training { AllLessons }
import ../tree { TurnId, turns }
import ./learning { ByChoice, Choice, choice_count }
import ./vec { Lane, Vec, all }

// The ways to get through a round with nobody folding: two checks, then the second seat's bet when
// it's called and when it's raised, and then the same for the first seat's.
pub const route_count = 5
pub type Route = Int where 0 <= it < route_count
pub type ByRoute<T> = [T; route_count]

pub const checked_through = 0

pub fn called(bettor: Seat) -> Route {
  if bettor is :second { 1 } else { 3 }
}

pub fn raised(bettor: Seat) -> Route { called(bettor) + 1 }

// Returns the root of the next round.
pub fn after(root: TurnId, route: Route) -> TurnId {
  match route {
    0 => follow(root, [:call, :call])
    1 => follow(root, [:call, :raise, :call])
    2 => follow(root, [:call, :raise, :raise, :call])
    3 => follow(root, [:raise, :call])
    else => follow(root, [:raise, :raise, :call])
  }
}

pub data Place { turn: TurnId, move: Move }

const moves: ByChoice<Move> = [:call, :raise, :fold, :call, :raise, :fold, :call]

pub fn place(root: TurnId, seat: Seat, choice: Choice) -> Place {
  turn = if choice < learning.fold {
    unopposed(root, seat)
  } else if choice < learning.last_fold {
    follow(unopposed(root, seat.other()), [:raise])
  } else {
    follow(unopposed(root, seat), [:raise, :raise])
  }

  Place { turn, move: moves[choice] }
}

fn unopposed(root: TurnId, seat: Seat) -> TurnId {
  if seat is :first { root } else { follow(root, [:call]) }
}

fn follow(from: TurnId, path: [Move]) -> TurnId {
  var id = from
  for move in path {
    :turn(later) = turns[id].next[Int(move)] else panic("a round allows a bet and a raise")
    id = later
  }

  id
}

// Returns what each player has staked as the round begins, in fixed point.
pub fn stake(root: TurnId) -> F64 {
  F64(turns[root].betting.pot(brim.default_rules)) / 2.0 * F64(coin)
}

// Where one lane's totals are in a Player.
pub data Spot { root: TurnId, slot: Slot, card: Card }

type SeatNumber = Int where 0 <= it < 2

// By a round's root and the seat. The other turns' entries aren't used.
const places: ByTurn<[ByChoice<Place>; 2]> = all_places()

fn all_places() -> List<[ByChoice<Place>; 2]> {
  var found = List.filled(turns.size, [[Place { turn: 0, move: :call }; choice_count]; 2])
  for root, turn in turns {
    if turn.betting.seat is :second or turn.betting.faces_bet() { continue }
    for seat in Seat.all {
      for choice in 0..choice_count { found[root][Int(seat)][choice] = place(root, seat, choice) }
    }
  }

  found
}

pub fn no_regrets() -> ByChoice<Vec> { [all(learning.regret_as_float(0)); choice_count] }

pub fn no_plays() -> ByChoice<Vec> { [all(learning.plays_as_float(0)); choice_count] }

pub spec fn plays_fit(lessons: AllLessons) -> Bool {
  every id in 0..turns.size {
    every slot in 0..max_slots {
      every card in 0..lanes {
        every m in 0..3 { lessons[id][slot].plays[card][m] <= learning.max_plays }
      }
    }
  }
}

pub fn load(
  lessons: AllLessons,
  spot: Spot,
  seat: SeatNumber,
  lane: Lane,
  edit regrets: ByChoice<Vec>,
  edit plays: ByChoice<Vec>,
) {
  proved require plays_fit(lessons), learning.are_positive(regrets)
  claim learning.are_positive(regrets)

  for choice, at in places[spot.root][seat] {
    learned = lessons[at.turn][spot.slot]
    regrets[choice].lanes[lane] = learning.regret_as_float(learned.regrets[spot.card][Int(at.move)])
    plays[choice].lanes[lane] = learning.plays_as_float(learned.plays[spot.card][Int(at.move)])
  }
}

pub fn store(
  edit lessons: AllLessons,
  spot: Spot,
  seat: SeatNumber,
  lane: Lane,
  regrets: ByChoice<Vec>,
  plays: ByChoice<Vec>,
) {
  for choice, at in places[spot.root][seat] {
    edit learned = lessons[at.turn][spot.slot]
    learned.regrets[spot.card][Int(at.move)] = learning.regret_as_int(regrets[choice].lanes[lane])
    learned.plays[spot.card][Int(at.move)] = learning.plays_as_int(plays[choice].lanes[lane])
  }
}
