// The shape of a station's tables, and the hashing that gives each packet its place in them.
//
// Both ends of a cable have to place a packet alike, so a change to any function of the hash makes
// this version's tables incomparable with earlier ones.

part proofs/layout

import bytes { Bytes }

// The high half of a packet's hash chooses its column, and the low half decides which banks sample
// it. Both limits come from that split.
pub const max_buckets = (1 << 32) - 1
pub const max_one_in = 1 << 32

const default_one_in: List<Int> = [1, 8, 64, 512, 4096]

// This seed leaves the ids that counters start with out of the sparse banks.
const default_seed: u64 = 5

// Every bank has `buckets` buckets, and bank b samples about one in `one_in[b]` of the packets.
// Bank 0 is the full bank. A packet has the same column in every bank, and each bank's sample is
// part of the one before it.
pub type Layout {
  pub readonly buckets: Int,
  pub readonly one_in: List<Int>,
  pub readonly seed: u64,
} where 1 <= buckets <= max_buckets and has_valid_rates(one_in)

pub Layout is Equal, Bytes

pub type LayoutError = bad_bucket_count | bad_sampling_rates | bad_seed

LayoutError is Shown {
  fn text(self) -> Text {
    match self {
      :bad_bucket_count => "a bank needs from 1 to {max_buckets} buckets"
      :bad_sampling_rates => "one_in must be rising powers of two, from 1 to at most {max_one_in}"
      :bad_seed => "the seed can't be 0"
    }
  }
}

// Under the seed 0, the id 0 has the hash 0. Every bank would sample a counter's first packet, and
// two copies of one id could pass for two others. The type still allows it, so that an old peer's
// summaries decode.
pub fn Layout.new(
  buckets: Int = 256,
  one_in: [Int] = default_one_in,
  seed: u64 = default_seed,
) -> Layout fails LayoutError {
  claim if not (1 <= buckets <= max_buckets) {
    fails :bad_bucket_count
  } else if not has_valid_rates(one_in) {
    fails :bad_sampling_rates
  } else if seed == 0 {
    fails :bad_seed
  } else {
    succeeds
  }

  claim if succeeds {
    result.buckets == buckets and result.one_in == one_in and result.seed == seed
  }

  // A counter's first packet always shows in its buckets' check values.
  claim if succeeds { check_of(hash_of(0, result.key())) != 0 } by {
    checks_differ(0, result.key(), result.key())
    scramble_keeps_apart(seed, 0)
  }

  if not (1 <= buckets <= max_buckets) { fail :bad_bucket_count }
  if not has_valid_rates(one_in) { fail :bad_sampling_rates }
  if seed == 0 { fail :bad_seed }
  Layout { buckets, one_in, seed }
}

fn has_valid_rates(one_in: [Int]) -> Bool {
  one_in.size >= 1 and one_in[0] == 1 and every b in 1..one_in.size {
    one_in[b - 1] < one_in[b] <= max_one_in and one_in[b].is_power_of_two()
  }
}

pub fn Layout.bank_count(self) -> Size {
  claim result == @one_in.size and 1 <= result <= 33 by {
    rates_at_least_double(self, @one_in.size - 1)
  }

  @one_in.size
}

// The seed is scrambled, or else neighboring seeds would only swap the hashes of neighboring ids.
internal fn Layout.key(self) -> u64 { scramble(@seed) }

internal inline fn hash_of(id: u64, key: u64) -> u64 { scramble(id ^ key) }

internal inline fn column_of(hash: u64, buckets: u32) -> Int {
  claim 0 <= result and (buckets == 0 or result < buckets)

  Int(((hash >> 32) * u64(buckets)) >> 32)
}

// A bank of one in 2^n samples the packets whose hashes end in at least n zero bits. This returns
// the sparsest bank that samples a hash that ends in exactly `zeros` of them.
internal fn Layout.sparsest_bank(self, zeros: Int) -> Int {
  claim 0 <= result < @bank_count()

  @one_in[1..].count(n => n.trailing_zeros() <= zeros)
}

// Returns what a packet adds to its buckets' check values. The hashes in one bucket share their
// highest and lowest bits, so their own sum would be a weaker check. Each step here and in
// `scramble` can be undone, so different ids always have different checks.
internal inline fn check_of(hash: u64) -> u64 {
  spread = hash *% 0x9e37_79b9_7f4a_7c15
  spread ^ (spread >> 32)
}

// This is SplitMix64's finalizer.
inline fn scramble(bits: u64) -> u64 {
  first = (bits ^ (bits >> 30)) *% 0xbf58_476d_1ce4_e5b9
  second = (first ^ (first >> 27)) *% 0x94d0_49bb_1331_11eb
  second ^ (second >> 31)
}
