import ./model { SmallLayout, plain_bucket, summary_of }

fn expect_plain_buckets(layout: Layout, packets: [Packet]) {
  summary = summary_of(layout, packets)
  expect summary.packets() == packets.size
  for bank in 0..layout.bank_count() {
    for column in 0..layout.buckets {
      expect summary.banks[bank][column] == plain_bucket(layout, bank, column, packets)
    }
  }
}

test "each bucket holds just the packets that belong in it" (
  small: SmallLayout,
  packets: List<Packet>,
) {
  expect_plain_buckets(small.layout(), packets)
}

// The id 0 has the hash 0 under the seed 0, which no generated test could reach otherwise.
test "the sparsest possible bank samples a packet too" {
  layout = Layout.new(3, [1, 2, 1 << 32])
  packets = List.filled_by(20, n => Packet { id: u64(n), time: n })
  expect summary_of(layout, packets).banks[2][0].count == 1
  expect_plain_buckets(layout, packets)
}

test "sums of the most extreme times are exact" {
  time = each(Int.min_value(), Int.max_value())
  packets = List.filled_by(100, n => Packet { id: u64(n), time })
  expect summary_of(Layout.new(1), packets).banks[0][0].time_sum == i128(time) * 100
}

test "a station goes on recording after a summary" {
  var station = Station.new(Layout.new(), interval: 9)
  station.record(Packet { id: 1, time: 10 })
  first = station.summary()
  station.record(Packet { id: 2, time: 20 })
  expect first.packets() == 1 and station.summary().packets() == 2
  expect first.interval == 9
}
