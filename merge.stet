// Combines one end's summaries of different queues and intervals.

part proofs/merge

import ./bucket { Bucket }
import ./coverage { Coverage, Queues }
import ./layout { Layout }
import ./merge_rules {
  add_up_to, are_apart, are_in_order, are_sums, bucket_at, clash, counts_agree, coverages,
  has_every_queue, has_gap, has_no_overlap, has_queue, have_throughout, is_sum_at, is_union,
  parts_in, times_covered, total_packets,
}
import ./rules { are_nested, count_in, has_bounded_times, is_nested_at }
import ./summary { Summary, max_packets }
import ./sweep { Sweep }

// A merge is refused with the first of these that applies.
pub type MergeError =
  | nothing_to_merge
  | different_layouts
  | different_queue_counts
  | overlap
  | gap
  | too_many_packets

MergeError is Shown {
  fn text(self) -> Text {
    match self {
      :nothing_to_merge => "there are no summaries to merge"
      :different_layouts => "the summaries have different buckets, sampling rates or seeds"
      :different_queue_counts => "two summaries of the same interval have different queue counts"
      :overlap => "two summaries cover the same queue in the same interval"
      :gap =>
        "the intervals aren't an unbroken run that's complete, or has the same queues throughout"
      :too_many_packets => "the merged summary would have over 2^56 packets"
    }
  }
}

pub fn merge(summaries: [Summary]) -> Summary fails MergeError {
  claim never panics
  claim terminates
  claim if summaries.is_empty() {
    fails :nothing_to_merge
  } else if any summary in summaries { summary.layout != summaries[0].layout } {
    fails :different_layouts
  } else if not counts_agree(coverages(summaries)) {
    fails :different_queue_counts
  } else if not has_no_overlap(coverages(summaries)) {
    fails :overlap
  } else if has_gap(coverages(summaries)) {
    fails :gap
  } else if total_packets(summaries) > 1 << 56 {
    fails :too_many_packets
  } else {
    succeeds
  }

  claim if succeeds {
    every summary in summaries { summary.layout == result.layout }
  }

  claim if succeeds { is_union(result.coverage, coverages(summaries)) }
  claim if succeeds { are_sums(result.banks, summaries) }

  if summaries.is_empty() { fail :nothing_to_merge }
  layout = summaries[0].layout
  if summaries.any(summary => summary.layout != layout) { fail :different_layouts }
  coverage = merge_coverage(summaries.map(summary => summary.coverage))
  if summaries.sum(summary => i128(summary.packets())) > max_packets { fail :too_many_packets }
  Summary.new(layout, coverage, sum_banks(layout, summaries))
}

fn sum_banks(layout: Layout, summaries: [Summary]) -> List<List<Bucket>> {
  proved require every summary in summaries { summary.layout == layout }
  proved require total_packets(summaries) <= 1 << 56
  claim never panics
  claim has_shape(result, layout) and are_sums(result, summaries) and are_nested(result)
  claim count_in(result[0]) == total_packets(summaries)

  var banks = List.filled(layout.bank_count(), List.filled(layout.buckets, Bucket {}))
  for at, summary in summaries {
    invariant count_in(banks[0]) == total_packets(summaries[..at])

    prove total_packets(summaries[..at]) + count_in(summary.banks[0]) <= total_packets(summaries)
    spec before = banks
    for bank in 0..layout.bank_count() {
      invariant every b in 0..bank { is_bank_sum(banks[b], before[b], summary.banks[b]) }
      invariant every b in bank..banks.size { banks[b] == before[b] }

      proof can_absorb(before, summary, bank)
      absorb_bank(edit banks[bank], summary.banks[bank])
    }

    proof sums_with_one_more(before, banks, summaries[..at], summary)
    proof counts_add_up(banks[0], before[0], summary.banks[0])
    prove summaries[..at + 1] == summaries[..at] + [summary]
  }

  banks
}

fn absorb_bank(edit bank: [Bucket], other: [Bucket]) {
  proved require has_room(bank, other)
  claim never panics
  claim is_bank_sum(bank, old bank, other)

  for column, bucket in other { bank[column].absorb(bucket) }
}

// Returns just what the parts cover between them.
fn merge_coverage(parts: [Coverage]) -> Coverage fails MergeError {
  proved require parts.size > 0
  claim never panics
  claim if not counts_agree(parts) {
    fails :different_queue_counts
  } else if not has_no_overlap(parts) {
    fails :overlap
  } else if has_gap(parts) {
    fails :gap
  } else {
    succeeds and is_union(result, parts)
  }

  sorted = parts.sorted_by(part => part.first_interval)
  proof order_of_parts_is_ignored(parts, sorted)
  if has_different_counts(sorted) { fail :different_queue_counts }
  join(sorted)
}

// Returns whether two incomplete parts share an interval but not a queue count. The parts are in
// order of their first intervals, so one that meets any earlier part meets the one that ends last.
fn has_different_counts(parts: [Coverage]) -> Bool {
  proved require are_in_order(parts)
  claim result == not counts_agree(parts)

  var ends_last: Int? = none
  for at, part in parts {
    invariant if ends_last is some(earlier) {
      0 <= earlier < at and not has_every_queue(parts[earlier].queues) and every i in 0..at {
        has_every_queue(parts[i].queues) or parts[i].last_interval <= parts[earlier].last_interval
      }
    } else {
      every i in 0..at { has_every_queue(parts[i].queues) }
    }

    if part.is_complete() { continue }
    if ends_last is some(earlier) and parts[earlier].last_interval >= part.first_interval {
      if parts[earlier].queues.count != part.queues.count { return true }
      if parts[earlier].last_interval >= part.last_interval { continue }
    }

    ends_last = at
  }

  false
}

// Joins parts that are in order of their first intervals. There's a gap unless every interval has
// the same queues as the first.
fn join(parts: [Coverage]) -> Coverage fails MergeError {
  proved require parts.size > 0, are_in_order(parts), counts_agree(parts)
  claim never panics
  claim if has_no_overlap(parts) { succeeds or fails :gap } else { fails :overlap }
  claim if succeeds { is_union(result, parts) }
  claim if fails :gap { has_gap(parts) }

  first = parts[0].first_interval
  last = parts.map(part => part.last_interval).max() else panic("there are parts")
  proof unions_span_the_parts(parts, first, last)

  var sweep = Sweep.new(parts, last), found_gap = false
  prove parts_in(parts, first) == sweep.current
  queues = queues_of(sweep.current)

  // The search goes on after a gap, since an overlap is the reason to give.
  while sweep.last < last {
    decreases last - sweep.last
    invariant sweep.parts == parts and sweep.end == last and first <= sweep.last
    invariant are_apart_before(parts, sweep.last + 1)
    invariant found_gap == not have_throughout(parts, first, sweep.last + 1, queues)

    sweep = sweep.advanced()
    prove parts_in(parts, sweep.first) == sweep.current
    if sweep.current.is_empty() or queues_of(sweep.current) != queues { found_gap = true }
  }

  if found_gap { fail :gap }
  Coverage.new(first, last, queues)
}

// Returns the queues that one interval's parts have between them.
fn queues_of(parts: [Coverage]) -> Queues fails MergeError {
  proved require parts.size > 0, have_one_count(parts)
  claim never panics
  claim if are_apart(parts) { succeeds } else { fails :overlap }
  claim if succeeds {
    every other: Queues { add_up_to(parts, other) == (result == other) }
  } by {
    if add_up_to(parts, other) { sum_of_queues_is_unique(parts, other, result) }
  }

  if parts.size == 1 { parts[0].queues } else { Queues.from_marks(mark_queues(parts)) }
}

// Returns which of their end's queues one interval's parts have, unless they have one twice.
fn mark_queues(parts: [Coverage]) -> List<Bool> fails MergeError {
  proved require parts.size > 1, have_one_count(parts)
  claim never panics
  claim if are_apart(parts) { succeeds and are_marked(parts, result) } else { fails :overlap }
  claim if succeeds { result[parts[0].queues.present[0]] }

  var is_present = List.filled(parts[0].queues.count, false)
  for at, part in parts {
    invariant is_present.size == parts[0].queues.count and are_marked(parts[..at], is_present)

    proof complete_part_overlaps(parts, at)
    if part.is_complete() { fail :overlap }
    for n, queue in part.queues.present {
      invariant every q in 0..is_present.size {
        times_covered(parts[..at], q) + part.queues.present[..n].count_of(q)
          == if is_present[q] { 1 } else { 0 }
      }

      prove if is_present[queue] { times_covered(parts, queue) > 1 }
      if is_present[queue] { fail :overlap }
      is_present[queue] = true
    }
  }

  is_present
}
