// Combines one end's summaries of different queues and intervals.

part proofs/merge

import ./bucket { Bucket }
import ./coverage { Coverage, Queues }
import ./layout { Layout }
import ./merge_rules { are_sums, bucket_at, is_sum_at }
import ./rules { are_nested, is_nested_at }
import ./summary { Summary, max_packets }

// A merge is refused with the first of these that applies.
pub type MergeError =
  | nothing_to_merge
  | different_layouts
  | different_queue_counts
  | overlap
  | gap
  | too_many_packets

MergeError is Shown {
  fn text(self) -> Text {
    match self {
      :nothing_to_merge => "there are no summaries to merge"
      :different_layouts => "the summaries have different buckets, sampling rates or seeds"
      :different_queue_counts => "two summaries of the same interval have different queue counts"
      :overlap => "two summaries cover the same queue in the same interval"
      :gap =>
        "the intervals aren't an unbroken run that's complete, or has the same queues throughout"
      :too_many_packets => "the merged summary would have over 2^56 packets"
    }
  }
}

pub fn merge(summaries: [Summary]) -> Summary fails MergeError {
  claim if succeeds {
    every summary in summaries { summary.layout == result.layout }
  }

  claim if succeeds { are_sums(result.banks, summaries) }

  if summaries.any(summary => summary.layout != summaries[0].layout) { fail :different_layouts }
  coverage = merge_coverage(summaries.map(summary => summary.coverage))
  if summaries.sum(summary => i128(summary.packets())) > max_packets { fail :too_many_packets }

  layout = summaries[0].layout
  Summary.new(layout, coverage, sum_banks(layout, summaries))
}

fn sum_banks(layout: Layout, summaries: [Summary]) -> List<List<Bucket>> {
  proved require every summary in summaries { summary.layout == layout }
  claim has_shape(result, layout) and are_sums(result, summaries) and are_nested(result)

  var banks = List.filled(layout.bank_count(), List.filled(layout.buckets, Bucket {}))
  for at, summary in summaries {
    invariant has_shape(banks, layout) and are_sums(banks, summaries[..at]) and are_nested(banks)

    spec before = banks
    for bank in 0..layout.bank_count() {
      invariant has_shape(banks, layout)
      invariant every b in 0..bank { is_bank_sum(banks[b], before[b], summary.banks[b]) }
      invariant every b in bank..banks.size { banks[b] == before[b] }

      absorb_bank(edit banks[bank], summary.banks[bank])
    }

    proof sums_with_one_more(before, banks, summaries[..at], summary)
    prove summaries[..at + 1] == summaries[..at] + [summary]
  }

  banks
}

fn absorb_bank(edit bank: [Bucket], other: [Bucket]) {
  proved require bank.size == other.size
  claim is_bank_sum(bank, old bank, other)

  for column, bucket in other {
    invariant every c in 0..column { is_sum(bank[c], (old bank)[c], other[c]) }
    invariant every c in column..bank.size { bank[c] == (old bank)[c] }

    bank[column].absorb(bucket)
  }
}

// Returns just what the parts cover between them.
fn merge_coverage(parts: [Coverage]) -> Coverage fails MergeError {
  if parts.is_empty() { fail :nothing_to_merge }
  sorted = parts.sorted_by(part => part.first_interval)
  if has_different_counts(sorted) { fail :different_queue_counts }
  join(sorted)
}

// Returns whether two incomplete parts share an interval but not a queue count. The parts are in
// order of their first intervals, so one that meets any earlier part meets the one that ends last.
fn has_different_counts(parts: [Coverage]) -> Bool {
  var ends_last: Int? = none
  for at, part in parts {
    if part.is_complete() { continue }
    if ends_last is some(earlier) and parts[earlier].last_interval >= part.first_interval {
      if parts[earlier].queues.count != part.queues.count { return true }
      if parts[earlier].last_interval >= part.last_interval { continue }
    }

    ends_last = at
  }

  false
}

// Joins parts that are in order of their first intervals. A run can have 2^64 intervals, so this
// only looks at those where a part begins or has just ended.
fn join(parts: [Coverage]) -> Coverage fails MergeError {
  first = parts[0].first_interval
  var last = first
  for part in parts { last = max(last, part.last_interval) }

  // `common` is the queues that each interval so far has had, or none if there's been a gap. The
  // search goes on after a gap, since an overlap is the reason to give.
  var at = first, next = 0, current = List<Coverage>(), common: Queues? = none
  loop {
    current.retain(part => part.last_interval >= at)
    while next < parts.size and parts[next].first_interval == at {
      current.push(parts[next])
      next += 1
    }

    queues = queues_of(current)
    if at == first { common = queues } else if queues != common { common = none }

    var unchanged_to = if next < parts.size { parts[next].first_interval - 1 } else { last }
    for part in current { unchanged_to = min(unchanged_to, part.last_interval) }
    if unchanged_to == last { break }
    at = unchanged_to + 1
  }

  Coverage.new(first, last, common else fail :gap)
}

// Returns the queues that one interval's parts have between them, or none if it has no parts.
fn queues_of(parts: [Coverage]) -> Queues? fails MergeError {
  count = (try parts.first()).queues.count
  var is_present = List.filled(count, false)
  for part in parts {
    // The incomplete parts are known to agree, so one of these two is complete.
    if part.queues.count != count { fail :overlap }
    for queue in part.queues.present {
      if is_present[queue] { fail :overlap }
      is_present[queue] = true
    }
  }

  present = List.filled_by(count, queue => queue).filter(queue => is_present[queue])
  if present.size == count { Queues { count: 1, present: [0] } } else { Queues { count, present } }
}
