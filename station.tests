import ./model { SmallLayout, plain_bucket, plain_column, summary_of }

fn expect_plain_buckets(layout: Layout, packets: [Packet]) {
  summary = summary_of(layout, packets)
  expect summary.packets() == packets.size
  for bank in 0..layout.bank_count() {
    for column in 0..layout.buckets {
      expect summary.banks[bank][column] == plain_bucket(layout, bank, column, packets)
    }
  }
}

test "each bucket holds just the packets that belong in it" (
  small: SmallLayout,
  packets: List<Packet>,
) {
  expect_plain_buckets(small.layout(), packets)
}

// The id 0 has the hash 0 under the seed 0, which no generated test could reach otherwise.
test "the sparsest possible bank samples a packet too" {
  layout = Layout.new(3, [1, 2, 1 << 32], seed: 0)
  packets = List.filled_by(20, n => Packet { id: u64(n), time: n })
  expect summary_of(layout, packets).banks[2][0].count == 1
  expect_plain_buckets(layout, packets)
}

test "sums of the most extreme times are exact" {
  time = each(Int.min_value(), Int.max_value())
  packets = List.filled_by(100, n => Packet { id: u64(n), time })
  expect summary_of(Layout.new(1), packets).banks[0][0].time_sum == i128(time) * 100
}

test "a station goes on recording after a summary" {
  var station = Station.new(Layout.new(), interval: 9)
  station.record(Packet { id: 1, time: 10 })
  first = station.summary()
  station.record(Packet { id: 2, time: 20 })
  expect first.packets() == 1 and station.summary().packets() == 2
  expect first.interval == 9
}

test "batches give the same summary as single packets" (
  small: SmallLayout,
  batches: List<List<Packet>>,
) {
  var station = Station.new(small.layout()), all = List<Packet>()
  for batch in batches {
    station.record_all(batch)
    all.extend(batch)
  }

  expect station.summary() == summary_of(small.layout(), all)
}

// Generated batches seldom fill a block.
test "batches that end near the edge of a block" {
  size = each(1, 2, 5) * block_size + each(-1, 0, 1)
  layout = Layout.new(each(1, 7, 256), [1, 2, 16, 1 << 32], seed: each(0, 5))
  packets = List.filled_by(size, n => Packet { id: u64(n), time: Int.max_value() - n * n })
  var station = Station.new(layout)
  station.record_all(packets)
  expect station.summary() == summary_of(layout, packets)
}

// Generated layouts are narrow, so they'd miss a column that's cut down to 16 bits.
test "a wide layout is used to its full width, by single packets and by batches" {
  layout = Layout.new(each(65_537, 150_001), [1, 2], seed: 5)
  packets = List.filled_by(2 * block_size + 9, n => Packet { id: u64(n), time: n })
  var station = Station.new(layout)
  station.record_all(packets)
  summary = station.summary()
  expect summary == summary_of(layout, packets) and summary.packets() == packets.size
  for packet in packets {
    column = plain_column(layout, packet.id)
    for bank in 0..layout.bank_count() {
      expect summary.banks[bank][column] == plain_bucket(layout, bank, column, packets)
    }
  }
}

test "a layout with every possible bank" {
  layout = Layout.new(2, List.filled_by(33, bank => 1 << bank), seed: 0)
  packets = List.filled_by(5 * block_size, n => Packet { id: u64(n), time: n })
  var station = Station.new(layout)
  station.record_all(packets)
  expect station.summary() == summary_of(layout, packets)
  expect_plain_buckets(layout, packets)
}

test "closing an interval loses no packet, and carries none into the next" (
  small: SmallLayout,
  intervals: List<List<Packet>>,
) {
  layout = small.layout()
  (queue, count) = each((0, 1), (2, 5))
  var station = Station.for_queue(layout, queue, count, interval: 7)
  for n, packets in intervals {
    var fresh = Station.for_queue(layout, queue, count, interval: u64(7 + n))
    fresh.record_all(packets)
    station.record_all(packets)
    expect station.close_interval() == fresh.summary()
  }

  next = Station.for_queue(layout, queue, count, interval: u64(7 + intervals.size))
  expect station.summary() == next.summary()
}

test "the largest interval can't be closed, and keeps its packets" {
  var station = Station.new(Layout.new(), interval: u64.max_value() - 1)
  station.record(Packet { id: 1, time: 1000 })
  closed = station.close_interval()
  expect closed.packets() == 1 and closed.interval == u64.max_value() - 1
  expect station.summary() == Station.new(Layout.new(), interval: u64.max_value()).summary()

  station.record_all([Packet { id: 2, time: 1010 }, Packet { id: 3, time: 1020 }])
  before = station.summary()
  expect station.close_interval() fails :last_interval
  expect station.summary() == before and before.packets() == 2
  expect before.interval == u64.max_value()
}

test "a queue's summary covers just that queue and interval" {
  coverage = Station.for_queue(Layout.new(), 4095, 4096, interval: 7).summary().coverage
  expect coverage.first_interval == 7 and coverage.last_interval == 7
  expect not coverage.is_complete() and coverage.queue_count() == 4096
  expect coverage.missing_queues() == List.filled_by(4095, queue => queue)
}

test "a plain station is queue 0 of 1" {
  summary = Station.new(Layout.new(), interval: 7).summary()
  expect summary == Station.for_queue(Layout.new(), 0, 1, interval: 7).summary()
  expect summary.coverage.is_complete()
}

test "an impossible queue is refused" {
  expect Station.for_queue(Layout.new(), each(2, -1), 2) fails :bad_queue
  expect Station.for_queue(Layout.new(), 0, each(0, -1, 4097)) fails :bad_queue_count
}
