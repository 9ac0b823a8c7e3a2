import ./helpers { covering }

test "incomplete coverage tells its queue count and what's missing" {
  coverage = covering(7, 9, [1, 3], 5)
  expect coverage.first_interval == 7 and coverage.last_interval == 9
  expect not coverage.is_complete() and coverage.queue_count() == 5
  expect coverage.missing_queues() == [0, 2, 4]
}

test "complete coverage has no queue count, and misses nothing" {
  coverage = Coverage.whole_interval(7)
  expect coverage.is_complete() and coverage.queue_count() is none
  expect coverage.missing_queues().is_empty()
}

test "all of an end's queues are one value, however many there are" {
  count = each(1, 2, max_queues)
  expect Queues.from_marks(List.filled(count, true)) == Queues.complete()
  expect Queues.complete().is_complete() and not Queues.from_marks([true, false]).is_complete()
}
