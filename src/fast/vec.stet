// Eight floats that are worked on side by side. In a `simd fn`, each operation is one instruction.
must only panic explicitly

pub const width = 8
pub type Lane = Int where 0 <= it < width

pub data Vec { lanes: [F64; width] }

pub Vec is vector

pub inline fn all(number: F64) -> Vec { Vec { lanes: [number; width] } }

pub inline fn by_lane(number: fn(Lane) -> F64) -> Vec {
  var lanes = [0.0; width]
  for k in 0..width { lanes[k] = number(k) }
  Vec { lanes }
}

pub inline fn Vec.times(self, other: Vec) -> Vec { by_lane(k => @lanes[k] * other.lanes[k]) }

pub inline fn Vec.over(self, other: Vec) -> Vec { by_lane(k => @lanes[k] / other.lanes[k]) }

// Returns `self * factor + addend`, which is rounded only once.
pub inline fn Vec.mul_add(self, factor: Vec, addend: Vec) -> Vec {
  by_lane(k => @lanes[k].mul_add(factor.lanes[k], addend.lanes[k]))
}

// This is false if any lane of either is NaN.
pub spec fn Vec.is_at_most(self, other: Vec) -> Bool {
  every k in 0..width { @lanes[k] <= other.lanes[k] }
}

pub inline fn Vec.at_least(self, other: Vec) -> Vec {
  by_lane(k => if @lanes[k] > other.lanes[k] { @lanes[k] } else { other.lanes[k] })
}

// Returns vectors in which lane k of number n is lane n of `rows[k]`.
pub inline fn transposed(rows: [Vec; width]) -> [Vec; width] { zipped(zipped(zipped(rows))) }

inline fn zipped(rows: [Vec; width]) -> [Vec; width] {
  var mixed = rows
  for i in 0..width / 2 {
    (a, b) = (rows[i].lanes, rows[i + width / 2].lanes)
    mixed[2 * i] = Vec { lanes: [a[0], b[0], a[1], b[1], a[2], b[2], a[3], b[3]] }
    mixed[2 * i + 1] = Vec { lanes: [a[4], b[4], a[5], b[5], a[6], b[6], a[7], b[7]] }
  }

  mixed
}
