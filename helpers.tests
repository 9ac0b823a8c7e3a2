// What the tests build their inputs with.

import bytes { Bytes }
import ./coverage { Coverage, Queues }
import ./layout { Layout }
import ./station { Packet, Station }
import ./summary { Summary }

// Generated layouts are small, so that a few packets share buckets and reach the sparse banks.
pub data SmallLayout { buckets: Width, has_rate: [Bool; 4], seed: u64 }
pub type Width = Int where 1 <= it <= 6

pub fn SmallLayout.layout(self) -> Layout {
  var one_in: List<Int> = [1]
  for i, is_used in @has_rate {
    if is_used { one_in.push(2 << i) }
  }

  peer_layout(@buckets, one_in, @seed)
}

// This has a layout's fields and none of its rules, as a peer's might.
pub data LooseLayout is Bytes { buckets: Int, one_in: List<Int>, seed: u64 = 0 }

// Returns a layout as it's decoded from a peer, which is the only way to get one with the seed 0.
pub fn peer_layout(buckets: Int, one_in: [Int], seed: u64) -> Layout {
  encoded = bytes.encode(LooseLayout { buckets, one_in, seed })
  bytes.try_decode<Layout>(encoded) else panic("the layout should be valid")
}

pub fn packet(id: u64, time: Int) -> Packet { Packet { id, time } }

// Returns a station that has recorded the packets one at a time, as the tests of batches rely on.
// `queue` is its number and its end's queue count.
pub fn station_of(
  layout: Layout = Layout.new(),
  packets: [Packet] = [],
  interval: u64 = 0,
  queue: (Int, Int) = (0, 1),
) -> Station {
  var station = Station.for_queue(layout, queue.0, queue.1, interval)
  for one in packets { station.record(one) }
  station
}

pub fn summary_of(
  layout: Layout = Layout.new(),
  packets: [Packet] = [],
  interval: u64 = 0,
  queue: (Int, Int) = (0, 1),
) -> Summary {
  station_of(layout, packets, interval, queue).summary()
}

pub fn covering(first: u64, last: u64, present: [Int] = [0], count: Int = 1) -> Coverage {
  Coverage.new(first, last, Queues { count, present })
}

pub fn with_coverage(summary: Summary, coverage: Coverage) -> Summary {
  Summary.new(summary.layout, coverage, summary.banks)
}
