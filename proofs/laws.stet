// The lemmas that the laws in proved.stet rest on, each under the first heading that needs it.

part of proved

// ---- Recording ----

// Every packet is in just one of the full bank's buckets.
proof fn columns_cover_all(layout: Layout, packets: [Packet]) {
  spec columns = range_list(0, layout.buckets)
  claim columns.sum(c => packets_in(layout, 0, c, packets).size) == packets.size
  claim columns.sum(c => total_time(packets_in(layout, 0, c, packets))) == total_time(packets)

  if packets.last() is some(last) {
    earlier = packets[..packets.size - 1]
    columns_cover_all(layout, earlier)
    at = column_for(layout, last.id)
    prove every c in 0..layout.buckets {
      packets_in(layout, 0, c, packets)
        == if c == at {
          packets_in(layout, 0, c, earlier) + [last]
        } else {
          packets_in(layout, 0, c, earlier)
        }
    }

    sum_differs_at(
      columns,
      at,
      c => packets_in(layout, 0, c, packets).size,
      c => packets_in(layout, 0, c, earlier).size,
    )
    sum_differs_at(
      columns,
      at,
      c => total_time(packets_in(layout, 0, c, packets)),
      c => total_time(packets_in(layout, 0, c, earlier)),
    )
  }
}

// ---- Merging ----

proof fn buckets_sum_their_shares(
  layout: Layout,
  summaries: [Summary],
  shares: [List<Packet>],
  bank: Int,
  column: Int,
) {
  require shares.size == summaries.size,
    0 <= bank < layout.one_in.size,
    0 <= column < layout.buckets
  require every i, summary in summaries {
    summary.layout == layout and summarizes(summary, shares[i])
  }

  decreases summaries.size

  spec inside = packets_in(layout, bank, column, shares.flat_map(share => share))
  claim summaries.sum(summary => bucket_at(summary, bank, column).count) == inside.size
  claim summaries.sum(summary => bucket_at(summary, bank, column).time_sum) == total_time(inside)
  claim summaries.sum(summary => bucket_at(summary, bank, column).check) % (1 << 64)
    == total_check(layout, inside) % (1 << 64)

  if summaries.size > 0 {
    spec n = summaries.size - 1
    buckets_sum_their_shares(layout, summaries[..n], shares[..n], bank, column)
    spec earlier = packets_in(layout, bank, column, shares[..n].flat_map(share => share))
    spec own = packets_in(layout, bank, column, shares[n])
    prove shares.flat_map(share => share) == shares[..n].flat_map(share => share) + shares[n]
    prove inside == earlier + own
    prove holds(bucket_at(summaries[n], bank, column), layout, own)
    prove total_check(layout, inside) == total_check(layout, earlier) + total_check(layout, own)
  }
}

proof fn same_packets_give_same_bucket(
  layout: Layout,
  bank: Int,
  column: Int,
  packets: [Packet],
  shuffled: [Packet],
) {
  require is_permutation(packets, shuffled)

  spec here = packets_in(layout, bank, column, packets)
  spec there = packets_in(layout, bank, column, shuffled)
  claim here.size == there.size and total_time(here) == total_time(there)
  claim total_check(layout, here) == total_check(layout, there)

  prove is_permutation(here, there)
}

// ---- Closing at markers ----

// The summaries are of the station's queue, in one interval after another from its own.
spec fn were_closed_in_turn(summaries: [Summary], station: Station) -> Bool {
  every i, summary in summaries {
    covers_run(summary, station, station.interval + i, station.interval + i)
  }
}

proof fn shares_add_up(summaries: [Summary], shares: [List<Packet>]) {
  require shares.size == summaries.size
  require every i, summary in summaries { summarizes(summary, shares[i]) }
  decreases summaries.size
  claim total_packets(summaries) == shares.flat_map(share => share).size

  if summaries.size > 0 {
    spec n = summaries.size - 1
    shares_add_up(summaries[..n], shares[..n])
    columns_cover_all(summaries[n].layout, shares[n])
    prove count_in(summaries[n].banks[0]) == shares[n].size
  }
}

spec fn are_single_intervals(parts: [Coverage], first: Int) -> Bool {
  every i, part in parts {
    part.first_interval == first + i and part.last_interval == first + i
  }
}

// A run's own intervals give a merge no reason to refuse them, and cover just that run.
proof fn intervals_make_a_run(parts: [Coverage], run: Coverage) {
  require are_single_intervals(parts, run.first_interval)
  require run.last_interval == run.first_interval + parts.size - 1
  require every part in parts { part.queues == run.queues }
  claim counts_agree(parts) and has_no_overlap(parts) and is_union(run, parts)

  prove every interval in 0..1 << 64 { are_apart(parts_in(parts, interval)) } by {
    interval_has_its_own_part(parts, run.first_interval, interval)
  }
}

proof fn interval_has_its_own_part(parts: [Coverage], first: Int, interval: Int) {
  require are_single_intervals(parts, first)
  decreases parts.size
  claim parts_in(parts, interval)
    == if first <= interval < first + parts.size { [parts[interval - first]] } else { [] }

  if parts.size > 0 {
    interval_has_its_own_part(parts[..parts.size - 1], first, interval)
  }
}

// ---- Sending ----

proof fn checksum_shows_change(encoded: [u8], at: Int, byte: u8) {
  require has_right_checksum(encoded), 0 <= at < encoded.size, byte != encoded[at]
  claim not has_right_checksum(encoded.with_item_at(at, byte))

  spec end = encoded.size - 4
  if at < end { crc.crc32c_shows_change(0, encoded[..end], at, byte) }
}

// ---- Comparing: the delay ----

proof fn bank_ignores_spoiled(
  sent: [Bucket],
  received: [Bucket],
  delay: Delay?,
  other_sent: [Bucket],
  other_received: [Bucket],
  other_delay: Delay?,
) {
  require is_bank_delay(delay, sent, received),
    is_bank_delay(other_delay, other_sent, other_received)
  require other_sent.size == sent.size
  require every c in 0..sent.size {
    differ_only_if_spoiled(sent[c], received[c], other_sent[c], other_received[c])
  }

  claim delay == other_delay

  spec columns = range_list(0, sent.size)
  prove columns.sum(c => delay_in(sent[c], received[c]))
    == columns.sum(c => delay_in(other_sent[c], other_received[c]))
  prove columns.sum(c => support_in(sent[c], received[c]))
    == columns.sum(c => support_in(other_sent[c], other_received[c]))
}

proof fn same_ids_give_same_count_and_check(
  layout: Layout,
  bank: Int,
  column: Int,
  packets: [Packet],
  shuffled: [Packet],
) {
  require is_permutation(ids_of(packets), ids_of(shuffled))

  spec here = packets_in(layout, bank, column, packets)
  spec there = packets_in(layout, bank, column, shuffled)
  claim here.size == there.size and total_check(layout, here) == total_check(layout, there)

  only_ids_matter(layout, bank, column, packets)
  only_ids_matter(layout, bank, column, shuffled)
}

proof fn only_ids_matter(layout: Layout, bank: Int, column: Int, packets: [Packet]) {
  spec inside = packets_in(layout, bank, column, packets)
  claim inside.size == ids_of(packets).count(id => belongs_in(layout, bank, column, id))
  claim total_check(layout, inside) == ids_of(packets).sum(id => {
    if belongs_in(layout, bank, column, id) { Int(check_of(hash_for(layout, id))) } else { 0 }
  })
}

proof fn empty_column_adds_nothing(
  sent: [List<Bucket>],
  received: [List<Bucket>],
  column: Int,
  bank: Int,
) {
  require are_sound(sent), 0 <= column < sent[0].size, sent[0][column].count == 0, bank >= 0
  decreases sent.size - bank
  claim column_support(sent, received, column, bank) == 0
  claim column_delay(sent, received, column, bank) == 0

  if bank < sent.size { empty_column_adds_nothing(sent, received, column, bank + 1) }
}

proof fn column_counts_each_once(
  sent: Summary,
  received: Summary,
  departures: [Packet],
  arrivals: [Packet],
  column: Int,
  bank: Int,
) {
  require received.layout == sent.layout,
    summarizes(sent, departures),
    summarizes(received, arrivals)
  require 0 <= column < sent.layout.buckets, 0 <= bank <= sent.banks.size
  require every denser in 0..bank { not usable_at(sent.banks, received.banks, denser, column) }
  decreases sent.banks.size - bank

  spec left = packets_in(sent.layout, 0, column, supporting(sent, received, departures))
  spec came = packets_in(sent.layout, 0, column, supporting(sent, received, arrivals))
  claim column_support(sent.banks, received.banks, column, bank) == left.size
    and came.size == left.size
  claim column_delay(sent.banks, received.banks, column, bank)
    == total_time(came) - total_time(left)

  if bank == sent.banks.size or usable_at(sent.banks, received.banks, bank, column) {
    first_usable_has_all_support(sent, received, departures, column, bank)
    first_usable_has_all_support(sent, received, arrivals, column, bank)
  } else {
    column_counts_each_once(sent, received, departures, arrivals, column, bank + 1)
  }
}

// A column's first usable bucket has every packet that a later one has.
proof fn first_usable_has_all_support(
  sent: Summary,
  received: Summary,
  packets: [Packet],
  column: Int,
  bank: Int,
) {
  require bank == sent.banks.size or usable_at(sent.banks, received.banks, bank, column)
  require every denser in 0..bank { not usable_at(sent.banks, received.banks, denser, column) }
  claim packets_in(sent.layout, 0, column, supporting(sent, received, packets))
    == packets_in(sent.layout, bank, column, packets)

  if packets.last() is some(last) {
    first_usable_has_all_support(sent, received, packets[..packets.size - 1], column, bank)
    samples_are_nested(sent.layout, bank, last.id)
    prove (supports(sent, received, last.id) and belongs_in(sent.layout, 0, column, last.id))
      == belongs_in(sent.layout, bank, column, last.id)
  }
}

// ---- Comparing: loss and strays ----

proof fn check_sums_ids(layout: Layout, packets: [Packet], ids: [u64]) {
  require is_permutation(ids_of(packets), ids)
  claim total_check(layout, packets) == ids.sum(id => Int(check_of(hash_for(layout, id))))

  prove total_check(layout, packets)
    == ids_of(packets).sum(id => Int(check_of(hash_for(layout, id))))
}

// Each spoiled bucket among the first `end` adds to the loss or to the strays. A stray counts twice
// here, since it also takes one from the loss.
proof fn spoiled_needs_loss_or_strays(sent: [Bucket], received: [Bucket], end: Int) {
  require 0 <= end <= sent.size, sent.size == received.size
  decreases end

  spec columns = range_list(0, end)
  claim columns.count(c => disagree(sent[c], received[c]))
    <= count_in(sent[..end])
      - count_in(received[..end])
      + 2 * columns.sum(c => strays_in(sent[c], received[c]))

  if end > 0 { spoiled_needs_loss_or_strays(sent, received, end - 1) }
}

// ---- Comparing: a range of delays ----

proof fn column_delay_stays_in_range(
  sent: [List<Bucket>],
  received: [List<Bucket>],
  column: Int,
  bank: Int,
  lowest: Int,
  highest: Int,
) {
  require usable_buckets_are_in_range(sent, received, lowest, highest)
  decreases sent.size - bank

  spec total = column_delay(sent, received, column, bank)
  claim average_is_in_range(total, column_support(sent, received, column, bank), lowest, highest)

  if bank < sent.size {
    column_delay_stays_in_range(sent, received, column, bank + 1, lowest, highest)
  }
}

// The first `end` columns have a combined average that's in range.
proof fn combined_delay_stays_in_range(
  sent: [List<Bucket>],
  received: [List<Bucket>],
  end: Int,
  lowest: Int,
  highest: Int,
) {
  require usable_buckets_are_in_range(sent, received, lowest, highest), end >= 0
  decreases end

  spec total = range_list(0, end).sum(c => column_delay(sent, received, c, 0))
  spec packets = range_list(0, end).sum(c => column_support(sent, received, c, 0))
  claim average_is_in_range(total, packets, lowest, highest)

  if end > 0 {
    combined_delay_stays_in_range(sent, received, end - 1, lowest, highest)
    column_delay_stays_in_range(sent, received, end - 1, 0, lowest, highest)
  }
}

// So do a bank's first `end` buckets.
proof fn bank_delay_stays_in_range(
  sent: [Bucket],
  received: [Bucket],
  end: Int,
  lowest: Int,
  highest: Int,
) {
  require 0 <= end <= sent.size, sent.size == received.size
  require every c in 0..sent.size {
    average_is_in_range(
      delay_in(sent[c], received[c]),
      support_in(sent[c], received[c]),
      lowest,
      highest,
    )
  }

  decreases end

  spec total = range_list(0, end).sum(c => delay_in(sent[c], received[c]))
  spec packets = range_list(0, end).sum(c => support_in(sent[c], received[c]))
  claim average_is_in_range(total, packets, lowest, highest)

  if end > 0 {
    bank_delay_stays_in_range(sent, received, end - 1, lowest, highest)
  }
}
