// The terms that the claims about merging use. They call none of the code that they judge.

import ./bucket { Bucket }
import ./coverage { Coverage, Queues }
import ./rules { count_in }
import ./summary { Summary }

pub spec fn bucket_at(summary: Summary, bank: Int, column: Int) -> Bucket {
  summary.banks.get(bank)?.get(column) else Bucket {}
}

pub spec fn is_sum_at(total: Bucket, summaries: [Summary], bank: Int, column: Int) -> Bool {
  total.count == summaries.sum(summary => bucket_at(summary, bank, column).count)
    and total.time_sum == summaries.sum(summary => bucket_at(summary, bank, column).time_sum)
    and total.check == summaries.sum(summary => bucket_at(summary, bank, column).check) % (1 << 64)
}

// Every bucket is the sum of the summaries' buckets in the same place.
pub spec fn are_sums(banks: [List<Bucket>], summaries: [Summary]) -> Bool {
  every bank in 0..banks.size {
    every column in 0..banks[bank].size { is_sum_at(banks[bank][column], summaries, bank, column) }
  }
}

pub spec fn total_packets(summaries: [Summary]) -> Int {
  summaries.sum(summary => count_in(summary.banks[0]))
}

pub spec fn coverages(summaries: [Summary]) -> [Coverage] {
  summaries.map(summary => summary.coverage)
}

// All of an end's queues, however many there are, are written as queue 0 of 1.
pub spec fn has_every_queue(queues: Queues) -> Bool { queues.count == 1 }

pub spec fn has_queue(queues: Queues, queue: Int) -> Bool {
  has_every_queue(queues) or queues.present.has(queue)
}

pub spec fn parts_in(parts: [Coverage], interval: Int) -> [Coverage] {
  parts.filter(part => part.first_interval <= interval <= part.last_interval)
}

pub spec fn are_in_order(parts: [Coverage]) -> Bool {
  every j in 0..parts.size {
    every i in 0..j { parts[i].first_interval <= parts[j].first_interval }
  }
}

pub spec fn all_end_by(parts: [Coverage], end: Int) -> Bool {
  every part in parts { part.last_interval <= end }
}

pub spec fn times_covered(parts: [Coverage], queue: Int) -> Int {
  parts.count(part => has_queue(part.queues, queue))
}

// Two incomplete parts share an interval, but have different queue counts.
pub spec fn clash(a: Coverage, b: Coverage) -> Bool {
  a.first_interval <= b.last_interval
    and b.first_interval <= a.last_interval
    and not has_every_queue(a.queues)
    and not has_every_queue(b.queues)
    and a.queues.count != b.queues.count
}

pub spec fn counts_agree(parts: [Coverage]) -> Bool {
  every a in parts {
    every b in parts { not clash(a, b) }
  }
}

// One interval's parts have no queue twice.
pub spec fn are_apart(parts: [Coverage]) -> Bool {
  every queue in 0..4096 { times_covered(parts, queue) <= 1 }
}

// No queue's interval is covered twice.
pub spec fn has_no_overlap(parts: [Coverage]) -> Bool {
  every interval in 0..1 << 64 { are_apart(parts_in(parts, interval)) }
}

// One interval's parts have just these queues between them. If that's all queues, then it's all of
// the number that the parts were made with.
pub spec fn add_up_to(parts: [Coverage], queues: Queues) -> Bool {
  parts.size > 0 and every part in parts {
    (has_every_queue(queues) or part.queues.count == queues.count)
      and every queue in 0..part.queues.count {
        (times_covered(parts, queue) > 0) == has_queue(queues, queue)
      }
  }
}

// The whole covers just what the parts cover.
pub spec fn is_union(whole: Coverage, parts: [Coverage]) -> Bool {
  (every part in parts {
    whole.first_interval <= part.first_interval and part.last_interval <= whole.last_interval
  }) and have_throughout(parts, whole.first_interval, whole.last_interval + 1, whole.queues)
}

pub spec fn have_throughout(parts: [Coverage], from: Int, to: Int, queues: Queues) -> Bool {
  every interval in from..to { add_up_to(parts_in(parts, interval), queues) }
}

// No coverage could say just what the parts cover.
pub spec fn has_gap(parts: [Coverage]) -> Bool {
  every whole: Coverage { not is_union(whole, parts) }
}
