// Measurements through the package's own calls.

import codec
import ./helpers {
  SmallLayout, packet, split_by_markers, station_of, summary_of, traffic, with_markers,
}
import ./model { plain_report }

fn every_order(summaries: [Summary]) -> List<List<Summary>> {
  var orders: List<List<Summary>> = [[]]
  for item in summaries {
    orders = orders.flat_map(order => {
      List.filled_by(order.size + 1, at => order[..at] + [item] + order[at..])
    })
  }

  orders
}

fn is_run(merged: Summary, first: u64, last: u64) -> Bool {
  merged.coverage.first_interval == first and merged.coverage.last_interval == last
}

fn senders() -> List<Summary> {
  [
    summary_of(packets: [packet(1, 1000), packet(3, 1020)], interval: 7, queue: (0, 2)),
    summary_of(packets: [packet(2, 1010), packet(4, 1030)], interval: 7, queue: (1, 2)),
  ]
}

fn receivers() -> List<Summary> {
  [
    summary_of(packets: [packet(4, 1110), packet(1, 1050)], interval: 7, queue: (0, 3)),
    summary_of(interval: 7, queue: (1, 3)),
    summary_of(packets: [packet(2, 1070), packet(3, 1090)], interval: 7, queue: (2, 3)),
  ]
}

test "the two ends may spread their packets differently" {
  found = compare(merge(each(every_order(senders()))), merge(each(every_order(receivers()))))
  expect found.sent == 4 and found.received == 4
  expect found.delay == Delay { total: 260, packets: 4 }
}

test "a packet that reaches no queue is lost" {
  arrived = receivers()[..2] + [summary_of(packets: [packet(3, 1090)], interval: 7, queue: (2, 3))]
  found = compare(merge(senders()), merge(arrived))
  expect found.lost() == 1 and found.delay == Delay { total: 200, packets: 3 }
}

test "there's no report while a queue is missing, even an empty one" {
  sent = merge(senders())
  queues = receivers()
  partial = merge([queues[0], queues[2]])
  decoded = Summary.decode(partial.encode())
  for received in [partial, decoded] {
    expect not received.coverage.is_complete() and received.coverage.queue_count() == 3
    expect received.coverage.missing_queues() == [1]
    expect compare(sent, received) fails :incomplete_receiver
  }

  expect compare(sent, merge([decoded, queues[1]])) == compare(sent, merge(queues))
  expect merge([decoded, queues[2]]) fails :overlap
}

// Returns the summaries of intervals 0 and 1 at an end whose clock divides them.
fn split_by_clock(packets: [Packet]) -> List<Summary> {
  var recorder = station_of(packets: packets.filter(one => one.time < 200_000))
  early = recorder.close_interval()
  recorder.record_all(packets.filter(one => one.time >= 200_000))
  [early, recorder.summary()]
}

test "merging intervals recovers the packets that crossed between them" {
  sent = split_by_clock(traffic(3000))
  received = split_by_clock(traffic(3000, delay: 50_000))

  early = compare(sent[0], received[0])
  expect early.lost() == 500 and early.min_strays == 0
  expect early.delay == Delay { total: 15_850_000, packets: 317 }

  late = compare(sent[1], received[1])
  expect late.lost() == -500 and late.min_strays == 500
  expect late.delay == Delay { total: 11_050_000, packets: 221 }

  both = compare(merge(sent), merge(received))
  expect both.sent == 3000 and both.lost() == 0 and both.min_strays == 0
  expect both.delay == Delay { total: 150_000_000, packets: 3000 }
  expect compare_within(merge(sent), merge(received), 50_000, 50_000) == both
  expect compare(merge(sent), received[0]) fails :different_intervals
}

test "one interval's merged queues encode as the first version's one station did" {
  tiny = Layout.new(1, [1], seed: 5)
  packets = [packet(1, 1000), packet(2, 1010)]
  merged = merge(List.filled_by(2, n => summary_of(tiny, [packets[n]], interval: 7, queue: (n, 2))))
  expect merged == summary_of(tiny, packets, interval: 7)
  expect codec.hex(merged.encode())
    == "83a54b347f3eb60761a103529a36af45e419da071f93d42e6ac82458540283c502e9ec81ee010541011451341e"
}

test "an end's queue count may change between complete intervals" {
  seventh = List.filled_by(2, n => {
    summary_of(packets: [packet(u64(n), n)], interval: 7, queue: (n, 2))
  })

  eighth = List.filled_by(3, n => {
    summary_of(packets: [packet(u64(2 + n), n)], interval: 8, queue: (n, 3))
  })

  run = merge([merge(seventh), merge(eighth)])
  expect run.coverage.is_complete() and is_run(run, 7, 8) and run.packets() == 5
  for order in every_order(seventh + eighth) {
    expect merge(order) == run
    expect merge(order[1..]) fails :gap
  }
}

test "an incomplete run has the same queues throughout" {
  seventh = List.filled_by(2, n => summary_of(interval: 7, queue: (n, 2)))
  eighth = List.filled_by(2, n => summary_of(interval: 8, queue: (n, 2)))
  run = merge([seventh[0], eighth[0]])
  expect is_run(run, 7, 8) and run.coverage.missing_queues() == [1]
  expect merge([run, seventh[1]]) fails :gap

  completed = merge([run, seventh[1], eighth[1]])
  expect is_run(completed, 7, 8) and completed.coverage.is_complete()
  expect merge([seventh[0], summary_of(interval: 8, queue: (0, 3))]) fails :gap
}

test "each reason to refuse a merge" {
  seventh = summary_of(interval: 7)
  ninth = summary_of(interval: 9)
  half = summary_of(interval: 7, queue: (0, 2))
  expect merge([]) fails :nothing_to_merge
  expect merge([seventh, summary_of(Layout.new(seed: 6), interval: 7)]) fails :different_layouts
  expect merge([half, summary_of(interval: 7, queue: (0, 3))]) fails :different_queue_counts
  expect merge([seventh, summary_of(interval: 7, queue: (1, 2))]) fails :overlap
  expect merge([seventh, ninth]) fails :gap
  expect merge([seventh, seventh, ninth]) fails :overlap
  expect merge([summary_of(interval: u64.max_value()), summary_of(interval: 0)]) fails :gap
}

test "the first reason is given, even if it's in the last interval" {
  faults = [
    summary_of(interval: 1),
    summary_of(interval: 3),
    summary_of(interval: 3),
    summary_of(interval: 7, queue: (0, 2)),
    summary_of(interval: 7, queue: (1, 3)),
  ]

  other_layout = summary_of(Layout.new(seed: 6), interval: 8)
  expect merge(faults + [other_layout]) fails :different_layouts
  for order in every_order(faults) { expect merge(order) fails :different_queue_counts }
  expect merge(faults[..4]) fails :overlap
}

test "a bad range is refused only after the summaries' own faults" {
  complete = summary_of(interval: 7)
  half = summary_of(interval: 7, queue: (0, 2))
  other_seed = summary_of(Layout.new(seed: 6), interval: 7)
  expect compare_within(complete, other_seed, 1, 0) fails :different_layouts
  expect compare_within(half, each(complete, half), 1, 0) fails :incomplete_sender
  expect compare_within(complete, half, 1, 0) fails :incomplete_receiver
  expect compare_within(complete, complete, 1, 0) fails :bad_range

  idle = compare_within(complete, complete, 0, 0)
  expect idle.sent == 0 and idle.min_strays == 0 and idle.delay is none
}

// Returns a summary of the ids 0 to 999,999, each at the time that `stamp` gives it.
fn million_packets(stamp: fn(Int) -> Int) -> Summary {
  var recorder = station_of(interval: 7)
  recorder.record_all(List.filled_by(1_000_000, id => packet(u64(id), stamp(id))))
  recorder.summary()
}

test "a range reveals one missing timestamp in a million" {
  sent = million_packets(id => 10_000_000_000 + 1000 * id)
  received = million_packets(id => 10_000_050_000 + 1000 * id)
  expect compare_within(sent, received, 0, 1_000_000).delay
    == Delay { total: 50_000_000_000, packets: 1_000_000 }

  misstamped = million_packets(id => if id == 500_000 { 0 } else { 10_000_000_000 + 1000 * id })
  expect compare(misstamped, received).delay == Delay { total: 60_500_000_000, packets: 1_000_000 }
  expect compare_within(misstamped, received, 0, 1_000_000) fails :implausible_delay
}

test "a range reveals clocks that wrapped" {
  sent = million_packets(id => (4_000_000_000 + 1000 * id) % (1 << 32))
  received = million_packets(id => (4_000_050_000 + 1000 * id) % (1 << 32))
  expect compare_within(sent, received, 0, 1_000_000) fails :implausible_delay
}

test "the marker after a lost one puts the receiver back in step" {
  sent = split_by_markers(with_markers(traffic(3000), [8, 9, 10]), interval: 7)
  received = split_by_markers(with_markers(traffic(3000, 50_000), [none, 9, 10]), interval: 7)
  expect compare(sent[0], received[0]) fails :different_intervals

  run = compare(merge(sent[..2]), received[0])
  expect run.sent == 2000 and run.lost() == 0
  expect run.delay == Delay { total: 100_000_000, packets: 2000 }

  ninth = compare(sent[2], received[1])
  expect ninth.sent == 1000 and ninth.lost() == 0
  expect ninth.delay == Delay { total: 50_000_000, packets: 1000 }
}

test "one of an end's queues may miss a marker that another gets" {
  sent = merge([
    summary_of(packets: [packet(1, 1000), packet(2, 1010)], interval: 7),
    summary_of(packets: [packet(3, 2000), packet(4, 2010)], interval: 8),
  ])

  var stations = List.filled_by(2, n => station_of(interval: 7, queue: (n, 2)))
  stations[0].record(packet(1, 1050))
  seventh = stations[0].close_at_marker(8)
  stations[0].record(packet(3, 2070))
  eighth = stations[0].close_at_marker(9)
  stations[1].record_all([packet(2, 1070), packet(4, 2090)])
  run = stations[1].close_at_marker(9)

  expect is_run(run, 7, 8) and run.coverage.missing_queues() == [0]
  expect compare(sent, run) fails :incomplete_receiver
  expect merge([run, seventh]) fails :gap

  found = compare(sent, merge(each(every_order([run, seventh, eighth]))))
  expect found.sent == 4 and found.received == 4
  expect found.delay == Delay { total: 260, packets: 4 }
}

test "queues that miss different markers merge only at one that they both get" {
  departures = [packet(1, 1000), packet(2, 1010), packet(3, 2000), packet(4, 3000)]
  var sender = station_of(packets: departures, interval: 7)
  sent = sender.close_at_marker(10)

  var stations = List.filled_by(2, n => station_of(interval: 7, queue: (n, 2)))
  stations[0].record(packet(1, 1050))
  stations[1].record(packet(2, 1070))
  firsts: List<Summary> = [stations[0].close_at_marker(8), stations[1].close_at_marker(9)]
  stations[0].record(packet(3, 2070))
  stations[1].record(packet(4, 3080))
  seconds: List<Summary> = [stations[0].close_at_marker(10), stations[1].close_at_marker(10)]

  expect merge(firsts) fails :gap
  for second in seconds { expect merge(firsts + [second]) fails :gap }

  run = merge(each(every_order(firsts + seconds)))
  expect run.coverage.is_complete() and is_run(run, 7, 9) and run.interval == 7

  found = compare(sent, run)
  expect found.sent == 4 and found.lost() == 0 and found.min_strays == 0
  expect found.delay == Delay { total: 260, packets: 4 }
}

test "an outage's packets are lost, and its markers aren't needed" {
  sent = merge(List.filled_by(3, n => {
    summary_of(packets: [packet(u64(1 + n), 1000 + 1000 * n)], interval: u64(7 + n))
  }))

  var receiver = station_of(packets: [packet(1, 1050)], interval: 7)
  found = compare(sent, receiver.close_at_marker(10))
  expect found.sent == 3 and found.lost() == 2
  expect found.delay == Delay { total: 50, packets: 1 }
}

type CableEvent =
  | packet_arrives
  | packet_is_lost
  | marker_arrives
  | marker_is_lost
  | marker_is_stale
  | marker_is_earlier

test "each run is measured like its own packets, whatever happens to the markers" (
  small: SmallLayout,
  events: List<CableEvent>,
) {
  layout = small.layout()
  var sender = Station.new(layout, interval: 7), receiver = Station.new(layout, interval: 7)
  var unreported = List<Summary>(), departures = List<Packet>(), arrivals = List<Packet>()
  for n, event in events + [CableEvent.marker_arrives] {
    match event {
      :packet_arrives | :packet_is_lost => {
        departures.push(packet(u64(n), 100 * n))
        sender.record(packet(u64(n), 100 * n))
        if event is :packet_arrives {
          arrivals.push(packet(u64(n), 101 * n))
          receiver.record(packet(u64(n), 101 * n))
        }
      }
      :marker_is_lost => unreported.push(sender.close_interval())
      :marker_is_stale => expect receiver.close_at_marker(receiver.interval) fails :stale_marker
      :marker_is_earlier =>
        expect receiver.close_at_marker(receiver.interval - u64(1 + n % 7)) fails :earlier_marker
      :marker_arrives => {
        unreported.push(sender.close_interval())
        received = Summary.decode(receiver.close_at_marker(sender.interval).encode())
        expect compare(merge(unreported), received) == plain_report(layout, departures, arrivals)
        expect receiver.summary() == sender.summary()
        unreported.clear()
        departures.clear()
        arrivals.clear()
      }
    }
  }
}
