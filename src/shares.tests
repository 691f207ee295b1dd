test "every row goes to exactly one share, and the shares are even" {
  cards = each(6..=top_card)
  all = cards * cards
  for count in 1..=all {
    var rows = List<(Int, Int)>()
    for share in 0..count {
      before = rows.size
      for tankard in 1..=top_card {
        run = run_of(cards, share, count, tankard) else continue
        for rival in run.low..=run.high { rows.push((run.tankard, rival)) }
      }

      expect all / count <= rows.size - before <= all.ceil_div(count)
    }

    expect rows == List.filled_by(all, row => (row / cards + 1, row % cards + 1))
  }
}

expect share_count(11, Int.max_value()) == 121 and share_count(6, Int.max_value()) == 36
