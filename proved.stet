// Laws about several calls. This file is only here for its proofs.

import crc
import ./lda
import ./bucket { Bucket }
import ./layout { Layout, check_of }
import ./placement {
  belongs_in, column_for, hash_for, holds, packets_in, summarizes, total_check, total_time,
}
import ./report { Report, compare }
import ./rules {
  are_sound, column_delay, column_support, count_in, delay_in, disagree, has_right_checksum,
  is_delay, support_in, usable_at,
}
import ./station { Packet, Station }
import ./summary { Summary, summary_is_sound }

// Nothing that a disagreeing bucket holds in its time sums, at either end, can change a delay.
pub proof fn spoiled_buckets_are_ignored(
  sent: Summary,
  received: Summary,
  other_sent: Summary,
  other_received: Summary,
) {
  require received.layout == sent.layout, received.interval == sent.interval
  require other_sent.layout == sent.layout, other_received.layout == sent.layout
  require other_received.interval == other_sent.interval
  require every b in 0..sent.banks.size {
    every c in 0..sent.layout.buckets {
      differ_only_if_spoiled(
        sent.banks[b][c],
        received.banks[b][c],
        other_sent.banks[b][c],
        other_received.banks[b][c],
      )
    }
  }

  claim if compare(sent, received) returns report
      and compare(other_sent, other_received) returns other {
    report.delay == other.delay
      and every b in 0..sent.banks.size { report.banks[b].delay == other.banks[b].delay }
  }

  prove every c in 0..sent.layout.buckets {
    every b in 0..=sent.banks.size {
      column_delay(sent.banks, received.banks, c, b)
          == column_delay(other_sent.banks, other_received.banks, c, b)
        and column_support(sent.banks, received.banks, c, b)
          == column_support(other_sent.banks, other_received.banks, c, b)
    }
  }

  spec columns = range_list(0, sent.layout.buckets)
  prove columns.sum(c => column_delay(sent.banks, received.banks, c, 0))
    == columns.sum(c => column_delay(other_sent.banks, other_received.banks, c, 0))
  prove columns.sum(c => column_support(sent.banks, received.banks, c, 0))
    == columns.sum(c => column_support(other_sent.banks, other_received.banks, c, 0))
  prove every b in 0..sent.banks.size {
    columns.sum(c => delay_in(sent.banks[b][c], received.banks[b][c]))
      == columns.sum(c => delay_in(other_sent.banks[b][c], other_received.banks[b][c]))
  }

  prove every b in 0..sent.banks.size {
    columns.sum(c => support_in(sent.banks[b][c], received.banks[b][c]))
      == columns.sum(c => support_in(other_sent.banks[b][c], other_received.banks[b][c]))
  }
}

spec fn differ_only_if_spoiled(
  sent: Bucket,
  received: Bucket,
  other_sent: Bucket,
  other_received: Bucket,
) -> Bool {
  (sent == other_sent and received == other_received)
    or (disagree(sent, received) and disagree(other_sent, other_received))
}

// A summary of any size is refused if any one of its bytes is changed on the way.
pub proof fn a_changed_byte_is_refused(summary: Summary, damaged: [u8], at: Int, byte: u8) {
  spec encoded = summary.encode()
  claim if 0 <= at < encoded.size
      and byte != encoded[at]
      and damaged == encoded.with_item_at(at, byte) {
    Summary.decode(damaged) fails :bad_checksum
  } by {
    checksum_shows_change(encoded, at, byte)
  }
}

proof fn checksum_shows_change(encoded: [u8], at: Int, byte: u8) {
  require has_right_checksum(encoded), 0 <= at < encoded.size, byte != encoded[at]
  claim not has_right_checksum(encoded.with_item_at(at, byte))

  spec end = encoded.size - 4
  if at < end {
    crc.crc32c_shows_change(0, encoded[..end], at, byte)
    prove encoded.with_item_at(at, byte)[..end] == encoded[..end].with_item_at(at, byte)
  } else {
    prove encoded.with_item_at(at, byte)[..end] == encoded[..end]
  }
}

// With no loss, the full bank gives the exact total delay, in whatever order the packets arrived.
pub proof fn no_loss_is_exact(
  sent: Summary,
  received: Summary,
  departures: [Packet],
  arrivals: [Packet],
) {
  require received.layout == sent.layout, received.interval == sent.interval
  require summarizes(sent, departures), summarizes(received, arrivals)
  require is_permutation(ids_of(departures), ids_of(arrivals))

  spec total = total_time(arrivals) - total_time(departures)
  claim if compare(sent, received) returns report {
    is_delay(report.banks[0].delay, total, departures.size)
      and is_delay(report.delay, total, departures.size)
      and report.lost() == 0
  }

  spec layout = sent.layout
  spec columns = range_list(0, layout.buckets)
  spec here = sent.banks[0]
  spec there = received.banks[0]
  prove every c in 0..layout.buckets {
    here[c].count == there[c].count and here[c].check == there[c].check
  } by {
    order_is_ignored(layout, 0, c, departures, arrivals)
  }

  summary_is_sound(sent)
  summary_is_sound(received)
  prove every c in 0..layout.buckets {
    support_in(here[c], there[c]) == packets_in(layout, 0, c, departures).size
      and delay_in(here[c], there[c])
        == total_time(packets_in(layout, 0, c, arrivals))
          - total_time(packets_in(layout, 0, c, departures))
  }

  prove every c in 0..layout.buckets {
    column_support(sent.banks, received.banks, c, 0) == support_in(here[c], there[c])
      and column_delay(sent.banks, received.banks, c, 0) == delay_in(here[c], there[c])
  } by {
    if here[c].count == 0 { empty_column_adds_nothing(sent.banks, received.banks, c, 0) }
  }

  columns_cover_all(layout, departures)
  columns_cover_all(layout, arrivals)
  prove columns.sum(c => support_in(here[c], there[c])) == departures.size
  prove columns.sum(c => delay_in(here[c], there[c])) == total
  prove columns.sum(c => column_support(sent.banks, received.banks, c, 0)) == departures.size
}

proof fn order_is_ignored(
  layout: Layout,
  bank: Int,
  column: Int,
  packets: [Packet],
  shuffled: [Packet],
) {
  require is_permutation(ids_of(packets), ids_of(shuffled))

  spec here = packets_in(layout, bank, column, packets)
  spec there = packets_in(layout, bank, column, shuffled)
  claim here.size == there.size and total_check(layout, here) == total_check(layout, there)

  only_ids_matter(layout, bank, column, packets)
  only_ids_matter(layout, bank, column, shuffled)
}

proof fn only_ids_matter(layout: Layout, bank: Int, column: Int, packets: [Packet]) {
  spec inside = packets_in(layout, bank, column, packets)
  claim inside.size == ids_of(packets).count(id => belongs_in(layout, bank, column, id))
  claim total_check(layout, inside) == ids_of(packets).sum(id => {
    if belongs_in(layout, bank, column, id) { Int(check_of(hash_for(layout, id))) } else { 0 }
  })
}

proof fn empty_column_adds_nothing(
  sent: [List<Bucket>],
  received: [List<Bucket>],
  column: Int,
  bank: Int,
) {
  require are_sound(sent), 0 <= column < sent[0].size, sent[0][column].count == 0, bank >= 0
  decreases sent.size - bank
  claim column_support(sent, received, column, bank) == 0
  claim column_delay(sent, received, column, bank) == 0

  if bank < sent.size { empty_column_adds_nothing(sent, received, column, bank + 1) }
}

// Every packet is in just one of the full bank's buckets.
proof fn columns_cover_all(layout: Layout, packets: [Packet]) {
  spec columns = range_list(0, layout.buckets)
  claim columns.sum(c => packets_in(layout, 0, c, packets).size) == packets.size
  claim columns.sum(c => total_time(packets_in(layout, 0, c, packets))) == total_time(packets)

  if packets.last() is some(last) {
    earlier = packets[..packets.size - 1]
    columns_cover_all(layout, earlier)
    at = column_for(layout, last.id)
    prove every c in 0..layout.buckets {
      packets_in(layout, 0, c, packets)
        == if c == at {
          packets_in(layout, 0, c, earlier) + [last]
        } else {
          packets_in(layout, 0, c, earlier)
        }
    }

    sum_differs_at(
      columns,
      at,
      c => packets_in(layout, 0, c, packets).size,
      c => packets_in(layout, 0, c, earlier).size,
    )
    sum_differs_at(
      columns,
      at,
      c => total_time(packets_in(layout, 0, c, packets)),
      c => total_time(packets_in(layout, 0, c, earlier)),
    )
  }
}

spec fn ids_of(packets: [Packet]) -> [u64] { packets.map(packet => packet.id) }

// The laws hold for a whole measurement through the package's own calls, with one end recording
// single packets and the other a batch. Nothing on the way refuses it.
pub fn measure(layout: Layout, departures: [Packet], arrivals: [Packet]) -> Report {
  claim succeeds
  claim if succeeds and is_permutation(ids_of(departures), ids_of(arrivals)) {
    is_delay(result.banks[0].delay, total_time(arrivals) - total_time(departures), departures.size)
      and result.delay == result.banks[0].delay
  }

  var sender = Station.new(layout), receiver = Station.new(layout)
  for at, packet in departures {
    invariant sender.recorded == departures[..at]
      and sender.layout == layout
      and sender.interval == 0

    sender.record(packet)
  }

  receiver.record_all(arrivals)
  sent = Summary.decode(sender.summary().encode())
  received = receiver.summary()
  prove summarizes(sent, departures)
  proof if is_permutation(ids_of(departures), ids_of(arrivals)) {
    no_loss_is_exact(sent, received, departures, arrivals)
  }

  lda.compare(sent, received)
}
