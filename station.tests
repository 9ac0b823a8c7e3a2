import codec
import ./helpers { SmallLayout, peer_layout, station_of, summary_of }
import ./merge { merge }
import ./model { plain_bucket, plain_column }

fn expect_plain_buckets(layout: Layout, packets: [Packet]) {
  summary = summary_of(layout, packets)
  expect summary.packets() == packets.size
  for bank in 0..layout.bank_count() {
    for column in 0..layout.buckets {
      expect summary.banks[bank][column] == plain_bucket(layout, bank, column, packets)
    }
  }
}

test "each bucket holds just the packets that belong in it" (
  small: SmallLayout,
  packets: List<Packet>,
) {
  expect_plain_buckets(small.layout(), packets)
}

// The id 0 has the hash 0 under the seed 0, which no generated test could reach otherwise.
test "the sparsest possible bank samples a packet too" {
  layout = peer_layout(3, [1, 2, 1 << 32], seed: 0)
  packets = List.filled_by(20, n => Packet { id: u64(n), time: n })
  expect summary_of(layout, packets).banks[2][0].count == 1
  expect_plain_buckets(layout, packets)
}

test "sums of the most extreme times are exact" {
  time = each(Int.min_value(), Int.max_value())
  packets = List.filled_by(100, n => Packet { id: u64(n), time })
  expect summary_of(Layout.new(1), packets).banks[0][0].time_sum == i128(time) * 100
}

test "a station goes on recording after a summary" {
  var station = Station.new(Layout.new(), interval: 9)
  station.record(Packet { id: 1, time: 10 })
  first = station.summary()
  station.record(Packet { id: 2, time: 20 })
  expect first.packets() == 1 and station.summary().packets() == 2
  expect first.interval == 9
}

test "batches give the same summary as single packets" (
  small: SmallLayout,
  batches: List<List<Packet>>,
) {
  var station = Station.new(small.layout()), all = List<Packet>()
  for batch in batches {
    station.record_all(batch)
    all.extend(batch)
  }

  expect station.summary() == summary_of(small.layout(), all)
}

// Generated batches seldom fill a block.
test "batches that end near the edge of a block" {
  size = each(1, 2, 5) * block_size + each(-1, 0, 1)
  layout = peer_layout(each(1, 7, 256), [1, 2, 16, 1 << 32], seed: each(0, 5))
  packets = List.filled_by(size, n => Packet { id: u64(n), time: Int.max_value() - n * n })
  var station = Station.new(layout)
  station.record_all(packets)
  expect station.summary() == summary_of(layout, packets)
}

// Generated layouts are narrow, so they'd miss a column that's cut down to 16 bits.
test "a wide layout is used to its full width, by single packets and by batches" {
  layout = Layout.new(each(65_537, 150_001), [1, 2], seed: 5)
  packets = List.filled_by(2 * block_size + 9, n => Packet { id: u64(n), time: n })
  var station = Station.new(layout)
  station.record_all(packets)
  summary = station.summary()
  expect summary == summary_of(layout, packets) and summary.packets() == packets.size
  for packet in packets {
    column = plain_column(layout, packet.id)
    for bank in 0..layout.bank_count() {
      expect summary.banks[bank][column] == plain_bucket(layout, bank, column, packets)
    }
  }
}

test "a layout with every possible bank" {
  layout = peer_layout(2, List.filled_by(33, bank => 1 << bank), seed: 0)
  packets = List.filled_by(5 * block_size, n => Packet { id: u64(n), time: n })
  var station = Station.new(layout)
  station.record_all(packets)
  expect station.summary() == summary_of(layout, packets)
  expect_plain_buckets(layout, packets)
}

test "closing an interval loses no packet, and carries none into the next" (
  small: SmallLayout,
  intervals: List<List<Packet>>,
) {
  layout = small.layout()
  (queue, count) = each((0, 1), (2, 5))
  var station = Station.for_queue(layout, queue, count, interval: 7)
  for n, packets in intervals {
    var fresh = Station.for_queue(layout, queue, count, interval: u64(7 + n))
    fresh.record_all(packets)
    station.record_all(packets)
    expect station.close_interval() == fresh.summary()
  }

  next = Station.for_queue(layout, queue, count, interval: u64(7 + intervals.size))
  expect station.summary() == next.summary()
}

test "the largest interval can't be closed, and keeps its packets" {
  var station = Station.new(Layout.new(), interval: u64.max_value() - 1)
  station.record(Packet { id: 1, time: 1000 })
  closed = station.close_interval()
  expect closed.packets() == 1 and closed.interval == u64.max_value() - 1
  expect station.summary() == Station.new(Layout.new(), interval: u64.max_value()).summary()

  station.record_all([Packet { id: 2, time: 1010 }, Packet { id: 3, time: 1020 }])
  before = station.summary()
  expect station.close_interval() fails :last_interval
  expect station.summary() == before and before.packets() == 2
  expect before.interval == u64.max_value()
}

test "a queue's summary covers just that queue and interval" {
  coverage = Station.for_queue(Layout.new(), 4095, 4096, interval: 7).summary().coverage
  expect coverage.first_interval == 7 and coverage.last_interval == 7
  expect not coverage.is_complete() and coverage.queue_count() == 4096
  expect coverage.missing_queues() == List.filled_by(4095, queue => queue)
}

test "a plain station is queue 0 of 1" {
  summary = Station.new(Layout.new(), interval: 7).summary()
  expect summary == Station.for_queue(Layout.new(), 0, 1, interval: 7).summary()
  expect summary.coverage.is_complete()
}

test "an impossible queue is refused" {
  expect Station.for_queue(Layout.new(), each(2, -1), 2) fails :bad_queue
  expect Station.for_queue(Layout.new(), 0, each(0, -1, 4097)) fails :bad_queue_count
}

const two_packets = [Packet { id: 1, time: 1000 }, Packet { id: 2, time: 1010 }]

test "closing at the next marker is the same as closing without a number" {
  var station = station_of(Layout.new(1, [1], seed: 5), two_packets, interval: 7)
  var counting = copy station
  closed = station.close_at_marker(8)
  expect closed == counting.close_interval()
  expect station.summary() == Station.new(station.layout, interval: 8).summary()
  expect codec.hex(closed.encode())
    == "83a54b347f3eb60761a103529a36af45e419da071f93d42e6ac82458540283c502e9ec81ee010541011451341e"
}

test "closing at a later marker gives a run" {
  var station = station_of(Layout.new(1, [1], seed: 5), two_packets, interval: 7)
  closed = station.close_at_marker(9)
  expect station.summary() == Station.new(station.layout, interval: 9).summary()
  expect closed.coverage.first_interval == 7 and closed.coverage.last_interval == 8
  expect closed.coverage.is_complete() and closed.packets() == 2
  expect codec.hex(closed.encode())
    == "ff83ea41347f3eb683fe19bea0a6e108826c0245e44100010761a103529a36af45e419da071f93d42e6ac82458540283c502e9ec81ee01054101dc3fdf03"
}

test "a marker can take a queue from the first interval to the largest" {
  var station = Station.for_queue(Layout.new(), 3, 4, interval: 0)
  station.record(Packet { id: 1, time: 1000 })
  closed = station.close_at_marker(u64.max_value())
  expect closed.coverage.first_interval == 0
  expect closed.coverage.last_interval == u64.max_value() - 1
  expect closed.packets() == 1 and closed.coverage.missing_queues() == [0, 1, 2]
  expect Summary.decode(closed.encode()) == closed
  expect station.interval == u64.max_value() and station.queue == 3 and station.queue_count == 4
  expect station.summary() == Station.for_queue(Layout.new(), 3, 4, u64.max_value()).summary()
}

test "a stale marker is refused, and the station keeps its packets" {
  var station = Station.new(Layout.new(), interval: each(0, 7, u64.max_value()))
  station.record(Packet { id: 1, time: 1000 })
  before = station.summary()
  expect station.close_at_marker(station.interval) fails :stale_marker
  expect station.summary() == before and before.packets() == 1
}

test "an earlier marker is refused for its own reason, and the station keeps its packets" {
  (interval, marker) = each(
    (u64(7), u64(6)),
    (u64(7), u64(0)),
    (u64.max_value(), u64.max_value() - 1),
    (u64.max_value(), u64(0)),
  )

  var station = Station.new(Layout.new(), interval)
  station.record(Packet { id: 1, time: 1000 })
  before = station.summary()
  expect station.close_at_marker(marker) fails :earlier_marker
  expect station.summary() == before and before.packets() == 1
}

test "a station that's ahead tells earlier markers from a repeat, and then closes as usual" {
  var station = Station.new(Layout.new(), interval: 12)
  station.record(Packet { id: 1, time: 1000 })
  before = station.summary()
  expect station.close_at_marker(12) fails :stale_marker
  expect station.close_at_marker(11) fails :earlier_marker
  expect station.close_at_marker(0) fails :earlier_marker
  expect station.close_at_marker(13) == before and before.interval == 12 and before.packets() == 1
}

test "a refused marker says why" {
  var station = Station.new(Layout.new(), interval: 12)
  expect station.close_at_marker(12) fails stale
    and "{stale}" == "the marker's number isn't after the station's interval"
  expect station.close_at_marker(11) fails earlier
    and "{earlier}" == "the marker's number is before the station's interval"
}

test "closing at a marker is the same as closing each interval and merging" (
  small: SmallLayout,
  earlier: List<List<Packet>>,
  last: List<Packet>,
) {
  intervals = earlier + [last]
  (queue, count) = each((0, 1), (2, 5))
  first = each(u64(0), u64.max_value() - u64(intervals.size))
  var counting = Station.for_queue(small.layout(), queue, count, first)
  var marked = Station.for_queue(small.layout(), queue, count, first)
  var summaries = List<Summary>()
  for packets in intervals {
    counting.record_all(packets)
    summaries.push(counting.close_interval())
    marked.record_all(packets)
  }

  expect marked.close_at_marker(counting.interval) == merge(summaries)
  expect marked.summary() == counting.summary()
}
