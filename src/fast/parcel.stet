// One row of a thread's gains, packed for the other threads to read. Passing a cache line between
// cores takes as long as 50 instructions, and this needs four lines where the floats need seven.
must only panic explicitly

import ../brim { top_card }
import ./learning { ByChoice, choice_count, rounder }
import ./lifts { max_gap }
import ./vec { Vec, all, by_lane, width }

// A gain is a sum over the deals that give the learner one card. Plus `offset`, it fits in 36 bits.
const max_gain = (top_card - 1) * (top_card - 2) * max_gap
const offset = 1 << 35

expect max_gain < offset

// `low` has 32 of those bits, and `high` has the other four for every choice.
pub type Parcel { low: ByChoice<[u32; width]>, high: [u32; width] }

pub fn Parcel.empty() -> Parcel { Parcel { low: [[0; width]; choice_count], high: [0; width] } }

// A whole number that's added to this float is added to its bits.
const base = rounder + F64(offset)

pub inline fn Parcel.pack(edit self, gains: ByChoice<Vec>) {
  var high = [u32(0); width]
  for choice in 0..choice_count {
    based = gains[choice] + all(base)
    var bits = [u64(0); width]
    for k in 0..width { bits[k] = based.lanes[k].bits() }
    for k in 0..width { @low[choice][k] = u32.wrap(bits[k]) }
    for k in 0..width { high[k] |= u32((bits[k] >> 32) & 15) << (4 * choice) }
  }

  @high = high
}

const rounder_bits = rounder.bits()

pub inline fn Parcel.add_to(self, edit gains: ByChoice<Vec>) {
  for choice in 0..choice_count {
    based = by_lane(k => {
      high = (u64(@high[k]) >> (4 * choice)) & 15
      F64.from_bits(rounder_bits | (high << 32) | u64(@low[choice][k]))
    })

    gains[choice] += based - all(base)
  }
}
