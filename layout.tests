test "the default layout" {
  layout = Layout.new()
  expect layout.buckets == 256 and layout.one_in == [1, 8, 64, 512, 4096] and layout.seed == 5
}

test "the smallest and largest layouts are accepted" {
  expect Layout.new(1, [1]).bank_count() == 1
  expect Layout.new(max_buckets, List.filled_by(33, b => 1 << b)).bank_count() == 33
}

test "an impossible number of buckets is refused" {
  expect Layout.new(each(Int.min_value(), -1, 0, max_buckets + 1)) fails :bad_bucket_count
}

test "rates have to be rising powers of two that begin with the full bank" {
  refused: List<List<Int>> = [[], [0], [8], [1, 1], [1, 6], [1, 8, 4], [1, -8], [1, max_one_in * 2]]
  for one_in in refused { expect Layout.new(one_in: one_in) fails :bad_sampling_rates }
}

test "the seed 0 is refused, after the other reasons" {
  expect Layout.new(seed: 0) fails :bad_seed
  expect Layout.new(0, seed: 0) fails :bad_bucket_count
  expect Layout.new(one_in: [2], seed: 0) fails :bad_sampling_rates

  seed = each(1, u64.max_value())
  expect Layout.new(seed: seed).seed == seed
}

test "a refused seed says why" {
  expect Layout.new(seed: 0) fails reason and "{reason}" == "the seed can't be 0"
}

// The checks are for accidents, and nobody would choose this seed by accident.
test "a seed that was worked out to act like 0 is accepted" {
  expect Layout.new(seed: 10_839_530_715_563_148_754).seed == 10_839_530_715_563_148_754
}

// These are the first two outputs of the reference SplitMix64 for the seed 0.
test "the hash is SplitMix64's" {
  expect scramble(0x9e37_79b9_7f4a_7c15) == 0xe220_a839_7b1d_cdaf
  expect scramble(0x3c6e_f372_fe94_f82a) == 0x6e78_9e6a_a1b9_65f4
}

test "the ends of the hash's range are in the first and last columns" {
  buckets = u32(each(1, 3, 256, max_buckets))
  expect column_of(0, buckets) == 0
  expect column_of(u64.max_value(), buckets) == buckets - 1
}

// Real ids are often counters, which may be in any part of the word.
test "counters spread evenly over the columns, and each bank samples its share" {
  shift = each(0, 16, 48)
  layout = Layout.new(10, [1, 4, 16], seed: 7)
  var counts = [[0; 10]; 3]
  for n in 0..32_000 {
    hash = hash_of(u64(n) << shift, layout.key())
    for bank in 0..=layout.sparsest_bank(hash.trailing_zeros()) {
      counts[bank][column_of(hash, 10)] += 1
    }
  }

  for bank, one_in in layout.one_in {
    expected = 3200 / one_in
    for count in counts[bank] { expect (count - expected).abs() <= 4 * expected.isqrt() }
  }
}

// Totals can't show this. A counter's first packets are often unlike the rest, and one that a
// sparse bank samples stands for thousands of others. By chance, about one in n of them is in a
// bank of one in n, so none of the first n should be in a bank that's far sparser than that.
test "the default seed doesn't favor the ids that a counter starts with" {
  shift = each(0, 16, 32, 48)
  counts_down = each(false, true)
  layout = Layout.new(one_in: List.filled_by(33, bank => 1 << bank))
  for n in 1..=4096 {
    counter = u64(n - 1) << shift
    hash = hash_of(if counts_down { ~counter } else { counter }, layout.key())
    expect layout.one_in[layout.sparsest_bank(hash.trailing_zeros())] <= 256 * n
  }
}

// If two pairs had the same check value, one could take the other's place in a usable bucket.
test "under a generated seed that's accepted, no two of a counter's first ids can pass for two others" (
  seed: u64,
) {
  layout = Layout.new(seed: seed) catch :bad_seed { return }
  checks = List.filled_by(64, id => check_of(hash_of(u64(id), layout.key())))
  var sums = Set<u64>()
  for id, check in checks {
    for other in checks[..=id] {
      expect not sums.has(check +% other)
      sums.add(check +% other)
    }
  }
}
