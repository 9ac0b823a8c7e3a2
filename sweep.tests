import ./helpers { covering }

test "a stretch ends where a part begins or ends, and may have no parts" {
  parts = [covering(1, 4), covering(3, 3), covering(7, u64.max_value())]
  var sweep = Sweep.new(parts, end: u64.max_value())
  var stretches: List<(u64, u64, Int)> = [(sweep.first, sweep.last, sweep.current.size)]
  while sweep.last < sweep.end {
    sweep = sweep.advanced()
    stretches.push((sweep.first, sweep.last, sweep.current.size))
  }

  expect stretches == [(1, 2, 1), (3, 3, 2), (4, 4, 1), (5, 6, 0), (7, u64.max_value(), 1)]
}
