// What the tests build their inputs with.

import bytes { Bytes }
import ./coverage { Coverage, Queues }
import ./layout { Layout }
import ./station { Packet, Station }
import ./summary { Summary }

// Generated layouts are small, so that a few packets share buckets and reach the sparse banks.
pub data SmallLayout { buckets: Width, has_rate: [Bool; 4], seed: u64 }
pub type Width = Int where 1 <= it <= 6

pub fn SmallLayout.layout(self) -> Layout {
  var one_in: List<Int> = [1]
  for i, is_used in @has_rate {
    if is_used { one_in.push(2 << i) }
  }

  peer_layout(@buckets, one_in, @seed)
}

// This has a layout's fields and none of its rules, as a peer's might.
pub data LooseLayout is Bytes { buckets: Int, one_in: List<Int>, seed: u64 = 0 }

// Returns a layout as it's decoded from a peer, which is the only way to get one with the seed 0.
pub fn peer_layout(buckets: Int, one_in: [Int], seed: u64) -> Layout {
  encoded = bytes.encode(LooseLayout { buckets, one_in, seed })
  bytes.try_decode<Layout>(encoded) else panic("the layout should be valid")
}

pub fn packet(id: u64, time: Int) -> Packet { Packet { id, time } }

// Returns a station that has recorded the packets one at a time, as the tests of batches rely on.
// `queue` is its number and its end's queue count.
pub fn station_of(
  layout: Layout = Layout.new(),
  packets: [Packet] = [],
  interval: u64 = 0,
  queue: (Int, Int) = (0, 1),
) -> Station {
  var station = Station.for_queue(layout, queue.0, queue.1, interval)
  for one in packets { station.record(one) }
  station
}

pub fn summary_of(
  layout: Layout = Layout.new(),
  packets: [Packet] = [],
  interval: u64 = 0,
  queue: (Int, Int) = (0, 1),
) -> Summary {
  station_of(layout, packets, interval, queue).summary()
}

pub fn covering(first: u64, last: u64, present: [Int] = [0], count: Int = 1) -> Coverage {
  Coverage.new(first, last, Queues { count, present })
}

pub fn with_coverage(summary: Summary, coverage: Coverage) -> Summary {
  Summary.new(summary.layout, coverage, summary.banks)
}

// Returns the ids from 0 as they pass one end of a cable. Each is sent at 100 times its id, and
// gets there `delay` later.
pub fn traffic(count: Size, delay: Int = 0) -> List<Packet> {
  List.filled_by(count, id => packet(u64(id), 100 * id + delay))
}

pub type Passing = packet(Packet) | marker(u64)

// Spreads the markers evenly among the packets, with the last at the end. A none is a lost marker.
pub fn with_markers(packets: [Packet], markers: [u64?]) -> List<Passing> {
  require markers.size > 0, packets.size % markers.size == 0

  share = packets.size / markers.size
  var passings = List<Passing>()
  for n, marker in markers {
    for one in packets[n * share..(n + 1) * share] { passings.push(:packet(one)) }
    if marker is some(number) { passings.push(:marker(number)) }
  }

  passings
}

// Returns the summaries of a station that starts in `interval`, and closes at each marker.
pub fn split_by_markers(passings: [Passing], interval: u64) -> List<Summary> {
  var station = station_of(interval: interval), summaries = List<Summary>()
  for passing in passings {
    match passing {
      :packet(one) => station.record(one)
      :marker(number) => summaries.push(station.close_at_marker(number))
    }
  }

  summaries
}
