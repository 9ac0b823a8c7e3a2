// The tables that a station reports at the end of an interval.

import ./bucket { Bucket }
import ./layout { Layout }

// `banks[b][c]` is the bucket of bank b in column c.
pub type Summary {
  pub readonly layout: Layout,
  pub readonly interval: u64,
  pub readonly banks: List<List<Bucket>>,
} where has_shape(banks, layout)

pub Summary is Equal

internal fn Summary.new(
  take layout: Layout,
  interval: u64,
  take banks: List<List<Bucket>>,
) -> Summary {
  Summary { layout, interval, banks }
}

fn has_shape(banks: [List<Bucket>], layout: Layout) -> Bool {
  banks.size == layout.bank_count() and banks.all(bank => bank.size == layout.buckets)
}

// Returns how many packets the station recorded.
pub fn Summary.packets(self) -> Int { @banks[0].sum(bucket => bucket.count) }
