// The chance of each move, as whole numbers that add up exactly.
must only panic explicitly

import ./brim { Betting, Move }

pub const chance_bits = 16
pub const certain = 1 << chance_bits

pub type Chance = i32 where 0 <= it <= certain

// A throw of a die that has `certain` sides.
pub type Roll = Int where 0 <= it < certain

// How much a move is favored over the others. Three of them add up without overflow.
pub const max_weight = 1 << 61
pub type Weight = Int where 0 <= it <= max_weight

pub data Chances { fold: Chance, call: Chance, raise: Chance } where fold + call + raise == certain

pub fn Chances.of(self, move: Move) -> Chance {
  match move {
    :fold => @fold
    :call => @call
    :raise => @raise
  }
}

// Shares certainty among the legal moves in proportion to their weights, which are in the order of
// `Move.all`. If none of them has any weight, they share it evenly.
pub fn in_proportion(weights: [Weight; 3], betting: Betting) -> Chances {
  claim every move: Move { betting.allows(move) or result.of(move) == 0 }

  // Each chance is less than one part in `certain` from its exact share.
  spec whole = Move.all.sum(move => legal_weight(weights, betting, move))
  claim every move: Move {
    spec error = result.of(move) * whole - legal_weight(weights, betting, move) * certain
    whole == 0 or -whole < error < whole
  }

  may_fold = betting.allows(:fold)
  may_raise = betting.allows(:raise)
  fold = if may_fold { weights[0] } else { 0 }
  raise = if may_raise { weights[2] } else { 0 }
  if fold + weights[1] + raise == 0 { return split(Int(may_fold), 1, Int(may_raise)) }
  split(fold, weights[1], raise)
}

spec fn legal_weight(weights: [Weight; 3], betting: Betting, move: Move) -> Int {
  if betting.allows(move) { weights[Int(move)] } else { 0 }
}

// Rounds the two boundaries between the three chances, and not the chances themselves, so that no
// remainder is left over.
fn split(fold: Weight, call: Weight, raise: Weight) -> Chances {
  require fold + call + raise > 0

  whole = fold + call + raise
  fold_end = fraction(fold, whole)
  call_end = fraction(fold + call, whole)
  Chances { fold: fold_end, call: call_end - fold_end, raise: certain - call_end }
}

// Returns `part / whole` as a chance, rounded down.
fn fraction(part: Int, whole: Int) -> Chance {
  require 0 <= part <= whole, whole > 0

  // Only a very long training needs the slower, wider division.
  if whole <= Int.max_value() / certain { return i32(part * certain / whole) }
  i32(i128(part) * certain / whole)
}

// Each move is picked by as many rolls as its chance.
pub fn Chances.pick(self, roll: Roll) -> Move {
  claim @of(result) > 0

  if roll < @fold { :fold } else if roll < @fold + @call { :call } else { :raise }
}
