test "every row goes to exactly one share, and the shares are even" {
  for count in 1..=row_count {
    var rows = List<(Int, Int)>()
    for share in 0..count {
      before = rows.size
      for tankard in 1..=top_card {
        run = run_of(share, count, tankard) else continue
        for rival in run.low..=run.high { rows.push((run.tankard, rival)) }
      }

      expect row_count / count <= rows.size - before <= row_count.ceil_div(count)
    }

    expect rows == List.filled_by(row_count, row => (row / top_card + 1, row % top_card + 1))
  }
}

expect share_count(Int.max_value()) == row_count
