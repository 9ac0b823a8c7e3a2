// Why merged tables are sound, and why the search through the intervals finds what they cover.

part of merge

spec fn has_shape(banks: [List<Bucket>], layout: Layout) -> Bool {
  banks.size == layout.one_in.size and every bank in banks { bank.size == layout.buckets }
}

spec fn is_sum(total: Bucket, a: Bucket, b: Bucket) -> Bool {
  total.count == a.count + b.count
    and total.time_sum == a.time_sum + b.time_sum
    and total.check == a.check +% b.check
}

spec fn is_bank_sum(total: [Bucket], a: [Bucket], b: [Bucket]) -> Bool {
  total.size == a.size
    and a.size == b.size
    and every c in 0..a.size { is_sum(total[c], a[c], b[c]) }
}

// `after` is `before` with the last of the summaries added.
proof fn sums_with_one_more(
  before: [List<Bucket>],
  after: [List<Bucket>],
  summaries: [Summary],
  last: Summary,
) {
  require has_shape(before, last.layout), has_shape(after, last.layout)
  require are_sums(before, summaries), are_nested(before)
  require every b in 0..after.size { is_bank_sum(after[b], before[b], last.banks[b]) }
  claim are_sums(after, summaries + [last])
  claim are_nested(after)

  prove every b in 0..after.size {
    every c in 0..after[b].size { is_nested_at(after, b, c) }
  } by {
    prove is_nested_at(before, b, c) and is_nested_at(last.banks, b, c)
  }
}

// The incomplete parts of one interval have the same queue count.
spec fn have_one_count(parts: [Coverage]) -> Bool {
  every a in parts {
    every b in parts {
      has_every_queue(a.queues) or has_every_queue(b.queues) or a.queues.count == b.queues.count
    }
  }
}

// What's true of the sorted parts is true of them in the order that they were given.
proof fn order_of_parts_is_ignored(parts: [Coverage], sorted: [Coverage]) {
  require is_permutation(parts, sorted)
  claim counts_agree(parts) == counts_agree(sorted)
  claim has_no_overlap(parts) == has_no_overlap(sorted)
  claim every whole: Coverage { is_union(whole, parts) == is_union(whole, sorted) }

  prove every interval in 0..1 << 64 {
    are_apart(parts_in(parts, interval)) == are_apart(parts_in(sorted, interval))
      and every queues: Queues {
        add_up_to(parts_in(parts, interval), queues)
          == add_up_to(parts_in(sorted, interval), queues)
      }
  } by {
    order_in_interval_is_ignored(parts_in(parts, interval), parts_in(sorted, interval))
  }
}

proof fn order_in_interval_is_ignored(parts: [Coverage], other: [Coverage]) {
  require is_permutation(parts, other)
  claim are_apart(parts) == are_apart(other)
  claim every queues: Queues { add_up_to(parts, queues) == add_up_to(other, queues) }
}

// Incomplete queues have one that's missing.
proof fn some_queue_is_missing(queues: Queues) {
  claim has_every_queue(queues) or any queue in 0..queues.count { not queues.present.has(queue) }

  if every queue in 0..queues.count { queues.present.has(queue) } {
    pigeonhole(range_list(0, queues.count), queue => queue, queues.present)
  }
}

// An interval's parts can add up to only one value.
proof fn sum_of_queues_is_unique(parts: [Coverage], one: Queues, other: Queues) {
  require add_up_to(parts, one), add_up_to(parts, other)
  claim one == other

  spec count = parts[0].queues.count
  prove every queue in 0..count { has_queue(one, queue) == has_queue(other, queue) }
  some_queue_is_missing(other)
  if not has_every_queue(one) {
    prove every i in 0..one.present.size { other.present.has(one.present[i]) }

    prove every i in 0..other.present.size { one.present.has(other.present[i]) }

    same_members_sorted(one.present, other.present, (a, b) => a < b)
  }
}

// The parts are incomplete, and have each marked queue once and no others.
spec fn are_marked(parts: [Coverage], is_present: [Bool]) -> Bool {
  (every part in parts {
    not has_every_queue(part.queues) and part.queues.count == is_present.size
  })
    and every queue in 0..is_present.size {
      times_covered(parts, queue) == if is_present[queue] { 1 } else { 0 }
    }
}

// A complete part overlaps any other part of its interval.
proof fn complete_part_overlaps(parts: [Coverage], at: Int) {
  require parts.size > 1, 0 <= at < parts.size
  claim if has_every_queue(parts[at].queues) { not are_apart(parts) }

  spec other = if at == 0 { 1 } else { 0 }
  prove if has_every_queue(parts[at].queues) {
    times_covered(parts, parts[other].queues.present[0]) > 1
  }
}

spec fn are_apart_before(parts: [Coverage], end: Int) -> Bool {
  every interval in 0..end { are_apart(parts_in(parts, interval)) }
}

proof fn unions_span_the_parts(parts: [Coverage], first: u64, last: u64) {
  require parts.size > 0, parts[0].first_interval == first
  require every part in parts { first <= part.first_interval and part.last_interval <= last }
  require any part in parts { part.last_interval == last }
  claim every interval in last + 1..1 << 64 { parts_in(parts, interval).size == 0 }
  claim every whole: Coverage {
    if is_union(whole, parts) {
      whole.first_interval == first and whole.last_interval == last
    }
  } by {
    prove parts_in(parts, whole.first_interval).size > 0
    prove parts_in(parts, whole.last_interval).size > 0
  }
}

// A bucket has no more packets than its bank's total, or the full bank's.
proof fn buckets_are_within_total(banks: [List<Bucket>], layout: Layout, bank: Int) {
  require has_shape(banks, layout), are_nested(banks), 0 <= bank < banks.size
  decreases bank
  claim every c in 0..layout.buckets { banks[bank][c].count <= count_in(banks[0]) }

  if bank > 0 { buckets_are_within_total(banks, layout, bank - 1) }
}

proof fn can_absorb(banks: [List<Bucket>], summary: Summary, bank: Int) {
  require has_shape(banks, summary.layout), are_nested(banks), 0 <= bank < banks.size
  require count_in(banks[0]) + count_in(summary.banks[0]) <= 1 << 56
  claim has_room(banks[bank], summary.banks[bank])

  buckets_are_within_total(banks, summary.layout, bank)
  buckets_are_within_total(summary.banks, summary.layout, bank)
}

spec fn has_room(bank: [Bucket], other: [Bucket]) -> Bool {
  bank.size == other.size
    and has_bounded_times(bank)
    and has_bounded_times(other)
    and every c in 0..bank.size { bank[c].count + other[c].count <= 1 << 56 }
}

proof fn counts_add_up(total: [Bucket], a: [Bucket], b: [Bucket]) {
  require is_bank_sum(total, a, b)
  claim count_in(total) == count_in(a) + count_in(b)

  if a.size > 0 {
    counts_add_up(total[..a.size - 1], a[..a.size - 1], b[..a.size - 1])
  }
}

// Only one coverage can say just what some parts cover.
internal proof fn union_is_unique(parts: [Coverage], one: Coverage, other: Coverage) {
  require is_union(one, parts), is_union(other, parts)
  claim one == other

  // Each one's first and last intervals have a part, which lies within the other.
  prove parts_in(parts, one.first_interval).size > 0
  prove parts_in(parts, one.last_interval).size > 0
  prove parts_in(parts, other.first_interval).size > 0
  prove parts_in(parts, other.last_interval).size > 0

  sum_of_queues_is_unique(parts_in(parts, one.first_interval), one.queues, other.queues)
}
