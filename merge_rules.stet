// The terms that the claims about merging use. They call none of the code that they judge.

import ./bucket { Bucket }
import ./summary { Summary }

pub spec fn bucket_at(summary: Summary, bank: Int, column: Int) -> Bucket {
  summary.banks.get(bank)?.get(column) else Bucket {}
}

pub spec fn is_sum_at(total: Bucket, summaries: [Summary], bank: Int, column: Int) -> Bool {
  total.count == summaries.sum(summary => bucket_at(summary, bank, column).count)
    and total.time_sum == summaries.sum(summary => bucket_at(summary, bank, column).time_sum)
    and total.check == summaries.sum(summary => bucket_at(summary, bank, column).check) % (1 << 64)
}

// Every bucket is the sum of the summaries' buckets in the same place.
pub spec fn are_sums(banks: [List<Bucket>], summaries: [Summary]) -> Bool {
  every bank in 0..banks.size {
    every column in 0..banks[bank].size { is_sum_at(banks[bank][column], summaries, bank, column) }
  }
}
