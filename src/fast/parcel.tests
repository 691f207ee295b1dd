type Gain = Int where -max_gain <= it <= max_gain

fn expect_round_trip(numbers: ByChoice<[Gain; width]>) {
  var gains = [all(0.0); choice_count], unpacked = copy gains, parcel = Parcel.empty()
  for choice in 0..choice_count { gains[choice] = by_lane(k => F64(numbers[choice][k])) }
  parcel.pack(gains)
  parcel.add_to(edit unpacked)
  expect unpacked == gains
}

test "gains unpack as they were packed" (numbers: ByChoice<[Gain; width]>) {
  expect_round_trip(numbers)
}

test "the largest gains, and those that carry into the high bits, unpack as they were packed" {
  edges: [Gain; width] = [max_gain, -max_gain, 0, -1, 1 << 32, (1 << 32) - 1, -(1 << 32), 1 << 31]
  expect_round_trip([edges; choice_count])
}
