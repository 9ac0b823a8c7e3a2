// Laws about several calls. This file is only here for its proofs.
//
// They go in the order of a measurement, from recording to the report. A term comes before the
// first law that uses it, and proofs/laws.stet has the lemmas under the same headings.

part proofs/laws

import crc
import ./bucket { Bucket }
import ./coverage { Coverage }
import ./layout { Layout, check_of, checks_differ }
import ./lda
import ./merge { merge, union_is_unique }
import ./merge_rules {
  are_apart, bucket_at, counts_agree, coverages, has_no_overlap, is_sum_at, is_union, parts_in,
  times_covered, total_packets,
}
import ./placement {
  belongs_in, column_for, hash_for, holds, is_sampled, packets_in, summarizes, total_check,
  total_time,
}
import ./report { Delay, Report, compare, compare_within }
import ./rules {
  are_sound, average_is_in_range, column_delay, column_support, count_in, delay_in,
  delay_is_in_range, disagree, has_right_checksum, is_bank_delay, is_delay, strays_in, support_in,
  usable_at, usable_buckets_are_in_range,
}
import ./station { Packet, Station, samples_are_nested }
import ./station_rules { covers_run, has_same_layout_and_queue }
import ./summary { Summary, summary_is_sound }

spec fn ids_of(packets: [Packet]) -> [u64] { packets.map(packet => packet.id) }

// ---- Recording ----

// A summary counts every packet that its station recorded, so the loss is right whatever is
// spoiled.
pub proof fn totals_are_true(summary: Summary, packets: [Packet]) {
  require summarizes(summary, packets)
  claim count_in(summary.banks[0]) == packets.size and summary.packets() == packets.size

  columns_cover_all(summary.layout, packets)
}

// Summaries of the same packets have the same tables. With the next law, that makes a merge's
// tables those of one station that recorded all of its packets.
pub proof fn packets_decide_the_tables(one: Summary, other: Summary, packets: [Packet]) {
  require one.layout == other.layout, summarizes(one, packets), summarizes(other, packets)
  claim one.banks == other.banks
}

// ---- Merging ----

// If each summary holds its share of some packets, their merge holds all of those packets. That's
// also what this requires of a summary, so it applies to merges of merges, however they're grouped.
pub proof fn merging_keeps_every_packet(
  summaries: [Summary],
  shares: [List<Packet>],
  packets: [Packet],
) {
  require shares.size == summaries.size
  require every i, summary in summaries { summarizes(summary, shares[i]) }
  require is_permutation(packets, shares.flat_map(share => share))
  claim if merge(summaries) returns merged { summarizes(merged, packets) }

  if merge(summaries) returns merged {
    spec layout = merged.layout
    prove every bank in 0..layout.one_in.size {
      every column in 0..layout.buckets {
        holds(merged.banks[bank][column], layout, packets_in(layout, bank, column, packets))
      }
    } by {
      buckets_sum_their_shares(layout, summaries, shares, bank, column)
      same_packets_give_same_bucket(layout, bank, column, packets, shares.flat_map(share => share))
    }
  }
}

// If a merged summary gets into a report, at either end, then each of the report's intervals came
// from some of the merged summaries, and they had each of that interval's queues exactly once.
pub proof fn a_report_has_every_queue_once(
  summaries: [Summary],
  other_end: Summary,
  interval: u64,
) {
  spec parts = parts_in(coverages(summaries), interval)
  claim if merge(summaries) returns merged
      and (compare(merged, other_end) returns _ or compare(other_end, merged) returns _) {
    (parts.size > 0)
        == (other_end.coverage.first_interval <= interval <= other_end.coverage.last_interval)
      and every part in parts {
        every queue in 0..part.queues.count { times_covered(parts, queue) == 1 }
      }
  }
}

// ---- Closing at markers ----

// One copy of a station closes each of the intervals in turn, and the other only gets the marker
// that ends the last. Nothing is refused, and the second's summary is the merge of the first's.
pub fn a_run_is_its_intervals_merged(empty: Station, intervals: [List<Packet>]) -> Bool {
  proved require empty.recorded.is_empty()
  require intervals.size > 0, u64(intervals.size) <= u64.max_value() - empty.interval
  claim succeeds and result

  var counting = copy empty, marked = copy empty, summaries = List<Summary>()
  for at, packets in intervals {
    invariant counting.interval == empty.interval + at and counting.recorded.is_empty()
    invariant marked.recorded == intervals[..at].flat_map(share => share)
    invariant summaries.size == at and were_closed_in_turn(summaries, empty)
    invariant every i, summary in summaries { summarizes(summary, intervals[i]) }

    counting.record_all(packets)
    summaries.push(counting.close_interval())
    marked.record_all(packets)
  }

  spec all = marked.recorded
  run = marked.close_at_marker(counting.interval)
  proof {
    totals_are_true(run, all)
    shares_add_up(summaries, intervals)
    intervals_make_a_run(coverages(summaries), run.coverage)
    merging_keeps_every_packet(summaries, intervals, all)
  }

  merged = merge(summaries)
  proof {
    packets_decide_the_tables(merged, run, all)
    union_is_unique(coverages(summaries), merged.coverage, run.coverage)
  }

  run == merged
}

// The sender ends each interval with a marker, and only some of those arrive. None of them is
// refused. Each gives a summary of just the sender's intervals since the one that arrived before
// it, and leaves the receiver empty in the sender's interval.
pub fn any_marker_restores_step(
  take sender: Station,
  take receiver: Station,
  marker_arrives: [Bool],
) -> Bool {
  require receiver.interval == sender.interval
  require u64(marker_arrives.size) <= u64.max_value() - sender.interval
  claim succeeds and result

  var unreported = sender.interval
  for at, arrives in marker_arrives {
    invariant sender.interval == old sender.interval + at
    invariant receiver.interval == unreported and unreported <= sender.interval

    sent = sender.close_interval()
    if not arrives { continue }
    run = receiver.close_at_marker(sender.interval).coverage
    if run.first_interval != unreported or run.last_interval != sent.interval { return false }
    if receiver.interval != sender.interval { return false }

    // This part of the law is a step, since code can't read `recorded`.
    prove receiver.recorded.is_empty()
    unreported = sender.interval
  }

  true
}

// ---- Sending ----

// A summary of any size is refused if any one of its bytes is changed on the way.
pub proof fn a_changed_byte_is_refused(summary: Summary, damaged: [u8], at: Int, byte: u8) {
  claim if summary.encode() returns encoded
      and 0 <= at < encoded.size
      and byte != encoded[at]
      and damaged == encoded.with_item_at(at, byte) {
    Summary.decode(damaged) fails :bad_checksum
  }

  if summary.encode() returns encoded and 0 <= at < encoded.size and byte != encoded[at] {
    checksum_shows_change(encoded, at, byte)
  }
}

// ---- Comparing: the delay ----

spec fn differ_only_if_spoiled(
  sent: Bucket,
  received: Bucket,
  other_sent: Bucket,
  other_received: Bucket,
) -> Bool {
  (sent == other_sent and received == other_received)
    or (disagree(sent, received) and disagree(other_sent, other_received))
}

// Nothing that a disagreeing bucket holds in its time sums, at either end, can change a delay.
pub proof fn spoiled_buckets_are_ignored(
  sent: Summary,
  received: Summary,
  other_sent: Summary,
  other_received: Summary,
) {
  require received.layout == sent.layout
  require other_sent.layout == sent.layout, other_received.layout == sent.layout
  require every b in 0..sent.banks.size {
    every c in 0..sent.layout.buckets {
      differ_only_if_spoiled(
        sent.banks[b][c],
        received.banks[b][c],
        other_sent.banks[b][c],
        other_received.banks[b][c],
      )
    }
  }

  claim if compare(sent, received) returns report
      and compare(other_sent, other_received) returns other {
    report.delay == other.delay
      and every b in 0..sent.banks.size { report.banks[b].delay == other.banks[b].delay }
  }

  prove every c in 0..sent.layout.buckets {
    every b in 0..=sent.banks.size {
      column_delay(sent.banks, received.banks, c, b)
          == column_delay(other_sent.banks, other_received.banks, c, b)
        and column_support(sent.banks, received.banks, c, b)
          == column_support(other_sent.banks, other_received.banks, c, b)
    }
  }

  spec columns = range_list(0, sent.layout.buckets)
  prove columns.sum(c => column_delay(sent.banks, received.banks, c, 0))
    == columns.sum(c => column_delay(other_sent.banks, other_received.banks, c, 0))
  prove columns.sum(c => column_support(sent.banks, received.banks, c, 0))
    == columns.sum(c => column_support(other_sent.banks, other_received.banks, c, 0))
  if compare(sent, received) returns report and compare(other_sent, other_received) returns other {
    prove every b in 0..sent.banks.size { report.banks[b].delay == other.banks[b].delay } by {
      bank_ignores_spoiled(
        sent.banks[b],
        received.banks[b],
        report.banks[b].delay,
        other_sent.banks[b],
        other_received.banks[b],
        other.banks[b].delay,
      )
    }
  }
}

// With no loss, the full bank gives the exact total delay, in whatever order the packets arrived.
pub proof fn no_loss_is_exact(
  sent: Summary,
  received: Summary,
  departures: [Packet],
  arrivals: [Packet],
) {
  require received.layout == sent.layout
  require summarizes(sent, departures), summarizes(received, arrivals)
  require is_permutation(ids_of(departures), ids_of(arrivals))

  spec total = total_time(arrivals) - total_time(departures)
  claim if compare(sent, received) returns report {
    is_delay(report.banks[0].delay, total, departures.size)
      and is_delay(report.delay, total, departures.size)
      and report.lost() == 0
  }

  spec layout = sent.layout
  spec columns = range_list(0, layout.buckets)
  spec here = sent.banks[0]
  spec there = received.banks[0]
  prove every c in 0..layout.buckets {
    here[c].count == there[c].count and here[c].check == there[c].check
  } by {
    same_ids_give_same_count_and_check(layout, 0, c, departures, arrivals)
  }

  summary_is_sound(sent)
  summary_is_sound(received)
  prove every c in 0..layout.buckets {
    support_in(here[c], there[c]) == packets_in(layout, 0, c, departures).size
      and delay_in(here[c], there[c])
        == total_time(packets_in(layout, 0, c, arrivals))
          - total_time(packets_in(layout, 0, c, departures))
  }

  prove every c in 0..layout.buckets {
    column_support(sent.banks, received.banks, c, 0) == support_in(here[c], there[c])
      and column_delay(sent.banks, received.banks, c, 0) == delay_in(here[c], there[c])
  } by {
    if here[c].count == 0 { empty_column_adds_nothing(sent.banks, received.banks, c, 0) }
  }

  columns_cover_all(layout, departures)
  columns_cover_all(layout, arrivals)
  prove columns.sum(c => support_in(here[c], there[c])) == departures.size
  prove columns.sum(c => delay_in(here[c], there[c])) == total
  prove columns.sum(c => column_support(sent.banks, received.banks, c, 0)) == departures.size
}

// A packet supports the estimate if any of the buckets that it belongs in is usable.
spec fn supports(sent: Summary, received: Summary, id: u64) -> Bool {
  any bank in 0..sent.banks.size {
    is_sampled(sent.layout, bank, id)
      and usable_at(sent.banks, received.banks, bank, column_for(sent.layout, id))
  }
}

spec fn supporting(sent: Summary, received: Summary, packets: [Packet]) -> [Packet] {
  packets.filter(packet => supports(sent, received, packet.id))
}

// The estimate counts each supporting packet exactly once at each end, however many usable buckets
// it's in.
spec fn counts_each_once(delay: Delay?, departures: [Packet], arrivals: [Packet]) -> Bool {
  arrivals.size == departures.size
    and is_delay(delay, total_time(arrivals) - total_time(departures), departures.size)
}

// No packet supports the estimate twice, and none that's in a usable bucket is left out.
pub proof fn no_packet_counts_twice(
  sent: Summary,
  received: Summary,
  departures: [Packet],
  arrivals: [Packet],
) {
  require received.layout == sent.layout
  require summarizes(sent, departures), summarizes(received, arrivals)

  spec left = supporting(sent, received, departures)
  spec came = supporting(sent, received, arrivals)
  claim if compare(sent, received) returns report { counts_each_once(report.delay, left, came) }

  spec layout = sent.layout
  spec columns = range_list(0, layout.buckets)
  prove every c in 0..layout.buckets {
    column_support(sent.banks, received.banks, c, 0) == packets_in(layout, 0, c, left).size
      and column_support(sent.banks, received.banks, c, 0) == packets_in(layout, 0, c, came).size
      and column_delay(sent.banks, received.banks, c, 0)
        == total_time(packets_in(layout, 0, c, came)) - total_time(packets_in(layout, 0, c, left))
  } by {
    column_counts_each_once(sent, received, departures, arrivals, c, 0)
  }

  columns_cover_all(layout, left)
  columns_cover_all(layout, came)
  prove columns.sum(c => column_support(sent.banks, received.banks, c, 0)) == left.size
  prove columns.sum(c => column_support(sent.banks, received.banks, c, 0)) == came.size
  prove columns.sum(c => column_delay(sent.banks, received.banks, c, 0))
    == total_time(came) - total_time(left)
}

// ---- Comparing: loss and strays ----

// If packets are only lost, then no lost packet's time is in the estimate, and every bucket that
// has packets and lost none is usable.
pub proof fn loss_spoils_just_its_own_buckets(
  sent: Summary,
  received: Summary,
  departures: [Packet],
  arrivals: [Packet],
  lost: [Packet],
) {
  require received.layout == sent.layout
  require summarizes(sent, departures), summarizes(received, arrivals)
  require is_permutation(ids_of(departures), ids_of(arrivals + lost))

  spec layout = sent.layout
  claim every bank in 0..sent.banks.size {
    every column in 0..layout.buckets {
      usable_at(sent.banks, received.banks, bank, column)
        == (packets_in(layout, bank, column, lost).size == 0
          and packets_in(layout, bank, column, arrivals).size > 0)
    }
  } by {
    same_ids_give_same_count_and_check(layout, bank, column, departures, arrivals + lost)
    prove packets_in(layout, bank, column, arrivals + lost)
      == packets_in(layout, bank, column, arrivals) + packets_in(layout, bank, column, lost)
  }

  claim every packet in lost { not supports(sent, received, packet.id) }
}

// A stray or a duplicate that takes one lost packet's place leaves a bucket's count as it was, but
// never its check value, unless the two have the same id.
pub proof fn one_impostor_is_caught(
  layout: Layout,
  sent: Bucket,
  received: Bucket,
  others: [Packet],
  departures: [Packet],
  arrivals: [Packet],
  lost: Packet,
  impostor: Packet,
) {
  require holds(sent, layout, departures), holds(received, layout, arrivals), lost.id != impostor.id
  require is_permutation(ids_of(departures), ids_of(others) + [lost.id])
  require is_permutation(ids_of(arrivals), ids_of(others) + [impostor.id])
  claim disagree(sent, received)

  checks_differ(lost.id, impostor.id, layout.key())
  check_sums_ids(layout, departures, ids_of(others) + [lost.id])
  check_sums_ids(layout, arrivals, ids_of(others) + [impostor.id])
}

// The count of strays is never more than the true number. `delivered` has the ids that were sent
// and arrived, so it's 0 if packets were only lost or reordered.
pub proof fn strays_are_never_overcounted(
  sent: Summary,
  received: Summary,
  departures: [Packet],
  arrivals: [Packet],
  delivered: [Packet],
  lost: [Packet],
  strays: [Packet],
) {
  require summarizes(sent, departures), summarizes(received, arrivals)
  require is_permutation(ids_of(departures), ids_of(delivered + lost))
  require is_permutation(ids_of(arrivals), ids_of(delivered + strays))
  claim if compare(sent, received) returns report { 0 <= report.min_strays <= strays.size }

  if compare(sent, received) returns _ {
    spec layout = sent.layout
    spec columns = range_list(0, layout.buckets)
    spec here = sent.banks[0]
    spec there = received.banks[0]
    prove every c in 0..layout.buckets {
      strays_in(here[c], there[c]) <= packets_in(layout, 0, c, strays).size
    } by {
      same_ids_give_same_count_and_check(layout, 0, c, departures, delivered + lost)
      same_ids_give_same_count_and_check(layout, 0, c, arrivals, delivered + strays)
      prove packets_in(layout, 0, c, delivered + lost)
        == packets_in(layout, 0, c, delivered) + packets_in(layout, 0, c, lost)
      prove packets_in(layout, 0, c, delivered + strays)
        == packets_in(layout, 0, c, delivered) + packets_in(layout, 0, c, strays)
    }

    columns_cover_all(layout, strays)
    sum_le(columns, c => strays_in(here[c], there[c]), c => packets_in(layout, 0, c, strays).size)
  }
}

// No packet drops out of the average unnoticed. A report that shows neither loss nor strays has
// the support of every packet.
pub proof fn a_clean_report_has_every_packet(sent: Summary, received: Summary) {
  claim if compare(sent, received) returns report
      and report.lost() == 0
      and report.min_strays == 0 {
    report.banks[0].spoiled_buckets == 0 and (report.delay?.packets else 0) == report.sent
  }

  if compare(sent, received) returns report and report.lost() == 0 and report.min_strays == 0 {
    spec here = sent.banks[0]
    spec there = received.banks[0]
    spec columns = range_list(0, here.size)
    summary_is_sound(sent)
    spoiled_needs_loss_or_strays(here, there, here.size)
    prove every c in 0..here.size { not disagree(here[c], there[c]) }
    prove every c in 0..here.size {
      column_support(sent.banks, received.banks, c, 0) == here[c].count
    } by {
      if here[c].count == 0 { empty_column_adds_nothing(sent.banks, received.banks, c, 0) }
    }

    prove columns.sum(c => column_support(sent.banks, received.banks, c, 0)) == count_in(here)
  }
}

// ---- Comparing: a range of delays ----

// A report that passed a range never shows an average that the cable can't have.
pub proof fn no_average_is_out_of_range(
  sent: Summary,
  received: Summary,
  lowest: Int,
  highest: Int,
) {
  claim if compare_within(sent, received, lowest, highest) returns report {
    delay_is_in_range(report.delay, lowest, highest)
      and every bank in report.banks { delay_is_in_range(bank.delay, lowest, highest) }
  }

  if compare_within(sent, received, lowest, highest) returns report {
    combined_delay_stays_in_range(sent.banks, received.banks, sent.layout.buckets, lowest, highest)
    prove every b in 0..sent.banks.size {
      delay_is_in_range(report.banks[b].delay, lowest, highest)
    } by {
      bank_delay_stays_in_range(
        sent.banks[b],
        received.banks[b],
        sent.layout.buckets,
        lowest,
        highest,
      )
    }
  }
}

// ---- A whole measurement ----

// The laws hold for a whole measurement through the package's own calls, with one end recording
// single packets and the other a batch. Nothing on the way refuses it.
pub fn measure(layout: Layout, departures: [Packet], arrivals: [Packet]) -> Report {
  claim succeeds
  claim if succeeds {
    result.sent == departures.size and result.received == arrivals.size
  }

  claim if succeeds and is_permutation(ids_of(departures), ids_of(arrivals)) {
    is_delay(result.banks[0].delay, total_time(arrivals) - total_time(departures), departures.size)
      and result.delay == result.banks[0].delay
  }

  var sender = Station.new(layout), receiver = Station.new(layout)
  for at, packet in departures {
    invariant sender.recorded == departures[..at]
      and sender.layout == layout
      and sender.interval == 0

    sender.record(packet)
  }

  receiver.record_all(arrivals)
  sent = Summary.decode(sender.summary().encode())
  received = receiver.summary()
  proof if is_permutation(ids_of(departures), ids_of(arrivals)) {
    no_loss_is_exact(sent, received, departures, arrivals)
  }

  // Each end counts all of its packets.
  proof {
    totals_are_true(sent, departures)
    totals_are_true(received, arrivals)
  }

  lda.compare(sent, received)
}
