test "transposing swaps rows with lanes" {
  var rows = [all(0.0); width]
  for n in 0..width { rows[n] = by_lane(k => F64(10 * n + k)) }
  for n in 0..width { expect transposed(rows)[n] == by_lane(k => F64(10 * k + n)) }
}
