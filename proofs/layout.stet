// Why counting a hash's trailing zeros finds the banks that sample it.

part of layout

// The banks that sample a hash are those up to its sparsest.
internal proof fn sparsest_bank_is_last_to_sample(layout: Layout, hash: u64, bank: Int) {
  require 0 <= bank < layout.one_in.size
  claim (Int(hash) % layout.one_in[bank] == 0)
    == (bank <= layout.sparsest_bank(hash.trailing_zeros()))

  if bank > 0 {
    divides_by_zeros(hash, layout.one_in[bank])
    sampling_rates_come_first(layout.one_in[1..], hash.trailing_zeros())
  }
}

proof fn divides_by_zeros(hash: u64, one_in: Int) {
  require one_in.is_power_of_two()
  claim (Int(hash) % one_in == 0) == (one_in.trailing_zeros() <= hash.trailing_zeros())

  spec zeros = one_in.trailing_zeros()
  prove (hash & ((u64(1) << zeros) - 1) == 0) == (zeros <= hash.trailing_zeros()) by bits
  prove (hash & ((u64(1) << zeros) - 1)) == Int(hash) % (1 << zeros)
}

// The rates rise, so those that sample a hash are at the front of the list.
proof fn sampling_rates_come_first(rates: [Int], zeros: Int) {
  require every rate in rates { 0 < rate <= max_one_in and rate.is_power_of_two() }
  require every i in 1..rates.size { rates[i - 1] < rates[i] }
  claim every i, rate in rates {
    (rate.trailing_zeros() <= zeros) == (i < rates.count(n => n.trailing_zeros() <= zeros))
  }

  if rates.size > 1 {
    sampling_rates_come_first(rates[..rates.size - 1], zeros)
    prove rates[rates.size - 2].trailing_zeros() <= rates[rates.size - 1].trailing_zeros()
  }
}

proof fn rates_at_least_double(layout: Layout, bank: Int) {
  require 0 <= bank < layout.one_in.size
  claim bank <= layout.one_in[bank].trailing_zeros() <= 32

  if bank > 0 { rates_at_least_double(layout, bank - 1) }
}

// Different ids never add the same amount to a check value.
internal proof fn checks_differ(id: u64, other: u64, key: u64) {
  claim if id != other { check_of(hash_of(id, key)) != check_of(hash_of(other, key)) }

  spec a = hash_of(id, key)
  spec b = hash_of(other, key)
  scramble_keeps_apart(id ^ key, other ^ key)
  product_keeps_apart(a, b, 0x9e37_79b9_7f4a_7c15, 0xf1de_83e1_9937_733d)
  fold_keeps_apart(a *% 0x9e37_79b9_7f4a_7c15, b *% 0x9e37_79b9_7f4a_7c15, 32)
}

proof fn scramble_keeps_apart(a: u64, b: u64) {
  claim if a != b { scramble(a) != scramble(b) }

  // Each of its five steps keeps different words apart.
  fold_keeps_apart(a, b, 30)
  product_keeps_apart(fold(a, 30), fold(b, 30), 0xbf58_476d_1ce4_e5b9, 0x96de_1b17_3f11_9089)
  spec first_a = fold(a, 30) *% 0xbf58_476d_1ce4_e5b9
  spec first_b = fold(b, 30) *% 0xbf58_476d_1ce4_e5b9

  // The second round is like the first.
  fold_keeps_apart(first_a, first_b, 27)
  product_keeps_apart(
    fold(first_a, 27),
    fold(first_b, 27),
    0x94d0_49bb_1331_11eb,
    0x3196_42b2_d24d_8ec3,
  )
  fold_keeps_apart(
    fold(first_a, 27) *% 0x94d0_49bb_1331_11eb,
    fold(first_b, 27) *% 0x94d0_49bb_1331_11eb,
    31,
  )
}

spec fn fold(bits: u64, shift: Int) -> u64 {
  require 0 <= shift < 64

  bits ^ (bits >> shift)
}

proof fn fold_keeps_apart(a: u64, b: u64, shift: Int) {
  require 27 <= shift <= 32
  claim if a != b { fold(a, shift) != fold(b, shift) }

  fold_is_undone(a, shift)
}

proof fn fold_is_undone(bits: u64, shift: Int) {
  require 27 <= shift <= 32

  spec folded = fold(bits, shift)
  claim bits == folded ^ (folded >> shift) ^ ((folded >> shift) >> shift)
}

proof fn product_keeps_apart(a: u64, b: u64, factor: u64, inverse: u64) {
  require Int(factor) * Int(inverse) % (1 << 64) == 1
  claim if a != b { a *% factor != b *% factor }

  if a *% factor == b *% factor {
    spec gap = Int(a) - Int(b)
    spec wraps = Int(a) * Int(factor) / (1 << 64) - Int(b) * Int(factor) / (1 << 64)
    spec turns = Int(factor) * Int(inverse) / (1 << 64)

    // The two products differ by a whole number of wraps.
    prove gap * Int(factor) == wraps * (1 << 64)

    // Multiplying that by the inverse shows that the gap itself is a multiple of 2^64.
    prove gap * Int(factor) * Int(inverse) == gap + gap * turns * (1 << 64)
    prove gap == (wraps * Int(inverse) - gap * turns) * (1 << 64)
  }
}
