// A slow, plain version of the package, which keeps every packet.

import ./bucket { Bucket }
import ./coverage { Coverage }
import ./helpers { covering }
import ./layout { Layout }
import ./merge { MergeError }
import ./report { BankReport, Delay, Report }
import ./station { Packet }

fn plain_scramble(bits: u64) -> u64 {
  var n = bits
  n = (n ^ (n >> 30)) *% 0xbf58_476d_1ce4_e5b9
  n = (n ^ (n >> 27)) *% 0x94d0_49bb_1331_11eb
  n ^ (n >> 31)
}

fn plain_hash(layout: Layout, id: u64) -> u64 { plain_scramble(id ^ plain_scramble(layout.seed)) }

pub fn plain_column(layout: Layout, id: u64) -> Int {
  Int(i128(plain_hash(layout, id)) / (1 << 32) * layout.buckets / (1 << 32))
}

// Returns the packets that belong in one bucket.
pub fn packets_in(layout: Layout, bank: Int, column: Int, packets: [Packet]) -> List<Packet> {
  packets.filter(packet => {
    i128(plain_hash(layout, packet.id)) % layout.one_in[bank] == 0
      and plain_column(layout, packet.id) == column
  })
}

pub fn plain_bucket(layout: Layout, bank: Int, column: Int, packets: [Packet]) -> Bucket {
  var bucket = Bucket {}
  for packet in packets_in(layout, bank, column, packets) {
    spread = plain_hash(layout, packet.id) *% 0x9e37_79b9_7f4a_7c15
    bucket.count += 1
    bucket.time_sum += packet.time
    bucket.check = bucket.check +% (spread ^ (spread >> 32))
  }

  bucket
}

// Works out a report from the packets' own ids and times, with no counts or check values.
pub fn plain_report(layout: Layout, sent: [Packet], received: [Packet]) -> Report {
  var banks = List<BankReport>(), supporting = Set<u64>()
  for bank, one_in in layout.one_in {
    var usable_buckets = 0, spoiled_buckets = 0, ids = Set<u64>()
    for column in 0..layout.buckets {
      sent_ids = ids_in(layout, bank, column, sent)
      received_ids = ids_in(layout, bank, column, received)
      if sent_ids != received_ids {
        spoiled_buckets += 1
      } else if not sent_ids.is_empty() {
        usable_buckets += 1
        ids.extend(sent_ids)
      }
    }

    delay = plain_delay(ids, sent, received)
    banks.push(BankReport { one_in, usable_buckets, spoiled_buckets, delay })
    supporting.add_all(ids)
  }

  min_strays = plain_strays(layout, sent, received)
  delay = plain_delay(supporting, sent, received)
  Report { sent: sent.size, received: received.size, min_strays, delay, banks }
}

fn ids_in(layout: Layout, bank: Int, column: Int, packets: [Packet]) -> List<u64> {
  packets_in(layout, bank, column, packets).map(packet => packet.id).sorted()
}

fn plain_strays(layout: Layout, sent: [Packet], received: [Packet]) -> Int {
  var strays = 0
  for column in 0..layout.buckets {
    sent_ids = ids_in(layout, 0, column, sent)
    received_ids = ids_in(layout, 0, column, received)
    strays += max(received_ids.size - sent_ids.size, 0)
    if received_ids.size == sent_ids.size and received_ids != sent_ids { strays += 1 }
  }

  strays
}

fn plain_delay(ids: Set<u64>, sent: [Packet], received: [Packet]) -> Delay? {
  if ids.is_empty() { return none }
  var total = i128(0)
  for packet in received {
    if ids.has(packet.id) { total += packet.time }
  }

  for packet in sent {
    if ids.has(packet.id) { total -= packet.time }
  }

  Delay { total, packets: sent.count(packet => ids.has(packet.id)) }
}

// Returns the delay of each bucket that has the same packets at both ends, in every bank.
pub fn plain_bucket_delays(layout: Layout, sent: [Packet], received: [Packet]) -> List<Delay> {
  var delays = List<Delay>()
  for bank in 0..layout.bank_count() {
    for column in 0..layout.buckets {
      ids = ids_in(layout, bank, column, sent)
      if ids != ids_in(layout, bank, column, received) { continue }
      if plain_delay(Set.of(ids), sent, received) is some(delay) { delays.push(delay) }
    }
  }

  delays
}

// Follows the rules for a merge one by one, looking at every pair of parts and every interval.
pub fn plain_merge(parts: [Coverage]) -> Coverage fails MergeError {
  if parts.is_empty() { fail :nothing_to_merge }

  var sharing = List<(Coverage, Coverage)>()
  for i, a in parts {
    for b in parts[..i] {
      if intervals_of(a).any(interval => intervals_of(b).has(interval)) { sharing.push((a, b)) }
    }
  }

  for (a, b) in sharing {
    if not a.is_complete() and not b.is_complete() and a.queue_count() != b.queue_count() {
      fail :different_queue_counts
    }
  }

  for (a, b) in sharing {
    if a.is_complete() or b.is_complete() { fail :overlap }
    if a.queues.present.any(queue => b.queues.present.has(queue)) { fail :overlap }
  }

  var intervals = parts.flat_map(intervals_of).sorted()
  intervals.dedup()
  (first, last) = (intervals[0], intervals[intervals.size - 1])
  if last - first != u64(intervals.size - 1) { fail :gap }

  had = intervals.map(interval => {
    here = parts.filter(part => intervals_of(part).has(interval))
    (here[0].queues.count, here.flat_map(part => copy part.queues.present).sorted())
  })

  if had.all(((count, present)) => present.size == count) { return covering(first, last) }
  if had.any(queues => queues != had[0]) { fail :gap }
  covering(first, last, had[0].1, had[0].0)
}

fn intervals_of(part: Coverage) -> List<u64> {
  List.filled_by(
    Int(part.last_interval - part.first_interval) + 1,
    n => part.first_interval + u64(n),
  )
}
