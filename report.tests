import random
import ./helpers { SmallLayout, covering, peer_layout, summary_of, with_coverage }
import ./layout { Layout }
import ./model { plain_bucket_delays, plain_report }
import ./station { Packet, Station }

fn measure(layout: Layout, sent: [Packet], received: [Packet]) -> Report {
  compare(summary_of(layout, sent), summary_of(layout, received))
}

fn packets_at(time: Int, ids: [u64]) -> List<Packet> { ids.map(id => Packet { id, time }) }

fn first_ids(count: Size) -> List<u64> { List.filled_by(count, n => u64(n)) }

test "a measurement, worked by hand" {
  sent = [Packet { id: 1, time: 100 }, Packet { id: 2, time: 110 }]
  received = [Packet { id: 2, time: 114 }, Packet { id: 1, time: 121 }]
  report = measure(Layout.new(), sent, received)
  expect report.lost() == 0 and report.loss_rate() == 0.0
  expect report.delay == Delay { total: 25, packets: 2 }
  expect report.delay?.average() == 12.5
}

test "a receiver whose clock is behind gives a negative average" {
  sent = [Packet { id: 1, time: 100 }, Packet { id: 2, time: 110 }]
  received = [Packet { id: 1, time: 70 }, Packet { id: 2, time: 115 }]
  report = measure(Layout.new(), sent, received)
  expect report.delay == Delay { total: -25, packets: 2 }
  expect report.delay?.average() == -12.5
}

test "the average keeps its sign and its size at the extremes" {
  sign = each(-1, 0, 1)
  expect Delay { total: sign, packets: 1 << 56 }.average() == F64(sign) / F64(1 << 56)
  expect Delay { total: sign * (i128(3) << 100), packets: 1 << 50 }.average()
    == F64(sign * (3 << 50))
}

// The prover can't follow an i128 into a float, so this isn't a claim.
test "the average has the sign of the total" (delay: Delay) {
  average = delay.average()
  expect (average < 0.0) == (delay.total < 0) and (average > 0.0) == (delay.total > 0)
}

data Trip { id: u64, sent_at: Int, received_at: Int }

test "with no loss the total is exact, in any order" (
  small: SmallLayout,
  trips: List<Trip>,
  seed: u8,
) {
  var received = trips.map(trip => Packet { id: trip.id, time: trip.received_at })
  var rng = random.new(seed), total = i128(0)
  rng.shuffle(edit received)
  for trip in trips { total += i128(trip.received_at) - trip.sent_at }

  sent = trips.map(trip => Packet { id: trip.id, time: trip.sent_at })
  report = measure(small.layout(), sent, received)
  expected: Delay? = if trips.is_empty() { none } else { Delay { total, packets: trips.size } }
  expect report.banks[0].delay == expected and report.delay == expected
  expect report.lost() == 0
}

type Fate = arrives(Int) | lost | duplicated(Int, Int) | replaced(Int)

test "it matches a version that keeps every packet" (
  small: SmallLayout,
  trips: List<(Int, Fate)>,
  clean_count: u8,
) {
  var sent = packets_at(0, first_ids(clean_count / 8))
  var received = sent.map(packet => Packet { id: packet.id, time: Int(packet.id) + 1 })
  for (sent_at, fate) in trips {
    id = u64(sent.size)
    sent.push(Packet { id, time: sent_at })
    match fate {
      :arrives(time) => received.push(Packet { id, time })
      :lost => {}
      :duplicated(time, again) => received.extend([Packet { id, time }, Packet { id, time: again }])
      :replaced(time) => received.push(Packet { id: ~id, time })
    }
  }

  layout = small.layout()
  expect measure(layout, sent, received.reversed()) == plain_report(layout, sent, received)
}

test "the check value catches what equal counts hide" {
  cases: List<(List<u64>, List<u64>)> = [
    ([1, 2], [1, 3]),  // A stray takes a lost packet's place.
    ([1, 2], [1, 1]),  // A duplicate does.
    ([1, 4], [2, 3]),  // The ids have the same sum.
    ([1, 1], [2, 2]),  // Any hashes of these have the same xor.
  ]

  for (sent, received) in cases {
    report = measure(Layout.new(1, [1]), packets_at(0, sent), packets_at(5, received))
    expect report.lost() == 0 and report.delay is none and report.banks[0].spoiled_buckets == 1
  }
}

// Under the seed 0, the id 0 adds nothing to the check value.
test "the count catches what equal check values hide" {
  layout = peer_layout(1, [1], seed: 0)
  sent = summary_of(layout, packets_at(0, [0, 1]))
  received = summary_of(layout, packets_at(5, [1]))
  expect sent.banks[0][0].check == received.banks[0][0].check
  expect compare(sent, received).delay is none
}

// The marker that ends each interval overtakes its last packet. So the receiver misses this
// interval's last packet, and has the one from the interval before in its place.
test "a late packet is set aside only if the next interval doesn't reuse its id" {
  sent = packets_at(1000, [3, 4, 5])
  on_time = packets_at(1007, [3, 4])

  running_on = measure(Layout.new(), sent, packets_at(107, [2]) + on_time)
  expect running_on.delay == Delay { total: 14, packets: 2 }
  expect running_on.banks[0].spoiled_buckets == 2

  // Nothing tells this stray from the packet that it replaces, so callers have to avoid it.
  reused = measure(Layout.new(), sent, packets_at(107, [5]) + on_time)
  expect reused.delay == Delay { total: 14 - 893, packets: 3 }
  expect reused.banks[0].spoiled_buckets == 0
}

// Every hundredth packet arrives an interval late, so as many strays come in as go out. The true
// average is 150,000, and the estimate is 50,000.
test "slow packets that drop out of the average show as strays" {
  sent = List.filled_by(100_000, n => Packet { id: u64(500_000 + n), time: 100 * (500_000 + n) })
  on_time = sent
    .filter(packet => packet.id % 100 != 0)
    .map(packet => Packet { ..packet, time: packet.time + 50_000 })
  late = List
    .filled_by(1000, n => 400_000 + 100 * n)
    .map(id => Packet { id: u64(id), time: 100 * id + 10_050_000 })

  report = measure(Layout.new(), sent, on_time + late)
  expect report.lost() == 0 and report.delay == Delay { total: 281_700_000, packets: 5634 }
  expect report.min_strays == 337
}

test "a bucket's strays, worked by hand" {
  cases: List<(List<u64>, Int)> = [
    ([2, 1], 0),
    ([1], 0),
    ([1, 3], 1),
    ([1, 1], 1),
    ([1, 2, 2, 3], 2),
    ([3], 0),  // The loss hides this stray.
  ]

  for (received, strays) in cases {
    report = measure(Layout.new(1, [1], seed: 5), packets_at(0, [1, 2]), packets_at(5, received))
    expect report.min_strays == strays
  }
}

test "an idle cable has no estimate and no loss rate" {
  report = measure(Layout.new(), [], [])
  expect report.delay is none and report.lost() == 0 and report.loss_rate() is none
  expect report.banks.all(bank => bank.usable_buckets == 0 and bank.spoiled_buckets == 0)
}

test "a cut cable loses everything, and has no estimate" {
  report = measure(Layout.new(), packets_at(0, first_ids(50)), [])
  expect report.delay is none and report.lost() == 50 and report.loss_rate() == 1.0
}

test "duplicates make the loss negative" {
  report = measure(Layout.new(), packets_at(0, [1, 2]), packets_at(5, [1, 2, 2]))
  expect report.lost() == -1 and report.loss_rate() == -0.5
}

test "the most extreme delays are exact, in both directions" {
  early = packets_at(Int.min_value(), first_ids(3))
  late = packets_at(Int.max_value(), first_ids(3))
  total = 3 * i128(u64.max_value())
  expect measure(Layout.new(1), early, late).delay == Delay { total, packets: 3 }
  expect measure(Layout.new(1), late, early).delay == Delay { total: -total, packets: 3 }
}

test "sparse banks still give an estimate when loss spoils the whole full bank" {
  ids = first_ids(20_000)
  report = measure(Layout.new(32), packets_at(0, ids), packets_at(7, ids[1000..]))
  expect report.lost() == 1000 and report.banks[0].delay is none
  expect report.delay is some(delay) and delay.average() == 7.0 and delay.packets >= 100
}

// A flow's first packet is often slow, as when it waits for an address to be resolved.
test "a slow first packet doesn't skew the estimate under loss" {
  var rng = random.new(each(0..3)), received = packets_at(10_000_000, [0])
  ids = first_ids(40_000)
  for id in ids[1..] {
    if not rng.chance(0.25) { received.push(Packet { id, time: 50_000 }) }
  }

  truth = F64(received.sum(packet => packet.time)) / F64(received.size)
  report = measure(Layout.new(), packets_at(0, ids), received)
  delay = report.delay else panic("there should be an estimate")
  expect (delay.average() - truth).abs() < 0.02 * truth
}

test "summaries with different layouts are refused" {
  other = each(
    Layout.new(255),
    Layout.new(one_in: [1, 8, 64, 512, 2048]),
    peer_layout(256, Layout.new().one_in, seed: 0),
  )
  expect compare(summary_of(Layout.new(), []), summary_of(other, [])) fails :different_layouts
}

test "summaries of different intervals are refused" {
  sent = Station.new(Layout.new(), interval: 1).summary()
  received = Station.new(Layout.new(), interval: 2).summary()
  expect compare(sent, received) fails :different_intervals
}

test "runs need the same first and last interval" {
  tables = summary_of(Layout.new(), packets_at(0, [1]))
  run = with_coverage(tables, covering(7, 8))
  expect compare(run, run).sent == 1

  other =
    with_coverage(tables, each(covering(7, 7), covering(8, 8), covering(6, 8), covering(7, 9)))
  expect compare(run, other) fails :different_intervals
  expect compare(other, run) fails :different_intervals
}

test "an incomplete summary is refused after the other checks, and the sender's first" {
  whole = summary_of(Layout.new(), [])
  part = with_coverage(whole, covering(0, 0, [1], 2))
  expect compare(part, whole) fails :incomplete_sender
  expect compare(part, part) fails :incomplete_sender
  expect compare(whole, part) fails :incomplete_receiver
  expect compare(part, with_coverage(whole, covering(0, 1))) fails :different_intervals
  expect compare(part, summary_of(Layout.new(seed: 6), [])) fails :different_layouts
}

test "both of a range's limits are allowed, and nothing is rounded" {
  layout = Layout.new(1, [1], seed: 5)
  sent = summary_of(layout, packets_at(1000, [1]) + packets_at(1010, [2]))
  received = summary_of(layout, packets_at(1050, [1]) + packets_at(1061, [2]))
  exact = Delay { total: 101, packets: 2 }
  expect compare_within(sent, received, 50, 51).delay == exact
  expect compare_within(sent, received, Int.min_value(), Int.max_value()).delay == exact
  expect compare_within(sent, received, 50, 50) fails :implausible_delay
  expect compare_within(sent, received, 51, 60) fails :implausible_delay
  expect compare_within(sent, received, 51, 50) fails :bad_range

  later = with_coverage(received, covering(1, 1))
  expect compare_within(sent, later, 51, each(50, 60)) fails :different_intervals
}

test "a negative average isn't rounded either" {
  layout = Layout.new(1, [1], seed: 5)
  sent = summary_of(layout, packets_at(100, [1]) + packets_at(110, [2]))
  received = summary_of(layout, packets_at(70, [1]) + packets_at(115, [2]))
  expect compare_within(sent, received, -13, -12).delay == Delay { total: -25, packets: 2 }
  expect compare_within(sent, received, -12, 0) fails :implausible_delay
  expect compare_within(sent, received, -20, -13) fails :implausible_delay
}

test "the most extreme delays are outside even the widest range" {
  layout = Layout.new(1, [1], seed: 5)
  early = summary_of(layout, packets_at(Int.min_value(), [1]))
  late = summary_of(layout, packets_at(Int.max_value(), [1]))
  expect compare_within(early, late, Int.min_value(), Int.max_value()) fails :implausible_delay
  expect compare_within(late, early, Int.min_value(), Int.max_value()) fails :implausible_delay
}

// The second bank samples the id 3, but not the id 1.
test "a range applies to the usable buckets of every bank, and to no others" {
  layout = Layout.new(1, [1, 2], seed: 5)
  sent = summary_of(layout, packets_at(1000, [1]) + packets_at(1010, [3]))
  both = summary_of(layout, packets_at(1040, [1]) + packets_at(1070, [3]))
  expect compare_within(sent, both, 40, 60).delay == Delay { total: 100, packets: 2 }
  expect compare_within(sent, both, 40, 55) fails :implausible_delay

  sampled = compare_within(sent, summary_of(layout, packets_at(1070, [3])), 60, 60)
  expect sampled.lost() == 1 and sampled.delay == Delay { total: 60, packets: 1 }

  unsampled = summary_of(layout, packets_at(1040, [1]))
  report = compare_within(sent, unsampled, 60, 60)
  expect report.lost() == 1 and report.delay is none
  expect compare_within(sent, unsampled, 60, 59) fails :bad_range
}

// Each packet has a delay, or none if it's lost.
test "the tightest range around the buckets' averages passes, and any tighter one is refused" (
  small: SmallLayout,
  delays: List<i32?>,
) {
  layout = small.layout()
  departures = packets_at(0, first_ids(delays.size))
  var arrivals = List<Packet>()
  for id, delay in delays {
    if delay is some(time) { arrivals.push(Packet { id: u64(id), time }) }
  }

  buckets = plain_bucket_delays(layout, departures, arrivals)
  lowest = buckets.map(delay => Int(delay.total).floor_div(delay.packets)).min() else return
  highest = buckets.map(delay => Int(delay.total).ceil_div(delay.packets)).max() else return

  sent = summary_of(layout, departures)
  received = summary_of(layout, arrivals)
  expect compare_within(sent, received, lowest, highest) == compare(sent, received)
  expect compare_within(sent, received, lowest + 1, Int.max_value()) fails :implausible_delay
  expect compare_within(sent, received, Int.min_value(), highest - 1) fails :implausible_delay
}
