// Why merged tables are sound.

part of merge

spec fn has_shape(banks: [List<Bucket>], layout: Layout) -> Bool {
  banks.size == layout.one_in.size and every bank in banks { bank.size == layout.buckets }
}

spec fn is_sum(total: Bucket, a: Bucket, b: Bucket) -> Bool {
  total.count == a.count + b.count
    and total.time_sum == a.time_sum + b.time_sum
    and total.check == a.check +% b.check
}

spec fn is_bank_sum(total: [Bucket], a: [Bucket], b: [Bucket]) -> Bool {
  total.size == a.size
    and a.size == b.size
    and every c in 0..a.size { is_sum(total[c], a[c], b[c]) }
}

// `after` is `before` with the last of the summaries added.
proof fn sums_with_one_more(
  before: [List<Bucket>],
  after: [List<Bucket>],
  summaries: [Summary],
  last: Summary,
) {
  require has_shape(before, last.layout), has_shape(after, last.layout)
  require are_sums(before, summaries), are_nested(before)
  require every b in 0..after.size { is_bank_sum(after[b], before[b], last.banks[b]) }
  claim are_sums(after, summaries + [last])
  claim are_nested(after)

  prove every b in 0..after.size {
    every c in 0..after[b].size { is_sum_at(after[b][c], summaries + [last], b, c) }
  } by {
    prove is_sum_at(before[b][c], summaries, b, c)
    prove bucket_at(last, b, c) == last.banks[b][c]
    prove is_sum(after[b][c], before[b][c], last.banks[b][c])
  }

  prove every b in 0..after.size {
    every c in 0..after[b].size { is_nested_at(after, b, c) }
  } by {
    prove is_nested_at(before, b, c) and is_nested_at(last.banks, b, c)
    prove is_sum(after[b][c], before[b][c], last.banks[b][c])
    prove if b + 1 < after.size {
      is_sum(after[b + 1][c], before[b + 1][c], last.banks[b + 1][c])
    }
  }
}
