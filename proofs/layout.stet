// Why counting a hash's trailing zeros finds the banks that sample it.

part of layout

// The banks that sample a hash are those up to its sparsest.
internal proof fn sparsest_bank_is_last_to_sample(layout: Layout, hash: u64, bank: Int) {
  require 0 <= bank < layout.one_in.size
  claim (Int(hash) % layout.one_in[bank] == 0)
    == (bank <= layout.sparsest_bank(hash.trailing_zeros()))

  if bank > 0 {
    divides_by_zeros(hash, layout.one_in[bank])
    sampling_rates_come_first(layout.one_in[1..], hash.trailing_zeros())
  }
}

proof fn divides_by_zeros(hash: u64, one_in: Int) {
  require one_in.is_power_of_two()
  claim (Int(hash) % one_in == 0) == (one_in.trailing_zeros() <= hash.trailing_zeros())

  spec zeros = one_in.trailing_zeros()
  prove (hash & ((u64(1) << zeros) - 1) == 0) == (zeros <= hash.trailing_zeros()) by bits
  prove (hash & ((u64(1) << zeros) - 1)) == Int(hash) % (1 << zeros) by { cases zeros }
}

proof fn sampling_rates_come_first(rates: [Int], zeros: Int) {
  require every rate in rates { 0 < rate <= max_one_in and rate.is_power_of_two() }
  require every i in 1..rates.size { rates[i - 1] < rates[i] }
  claim every i, rate in rates {
    (rate.trailing_zeros() <= zeros) == (i < rates.count(n => n.trailing_zeros() <= zeros))
  }

  if rates.size > 1 {
    sampling_rates_come_first(rates[..rates.size - 1], zeros)
    prove rates[rates.size - 2].trailing_zeros() <= rates[rates.size - 1].trailing_zeros()
  }
}

proof fn rates_at_least_double(layout: Layout, bank: Int) {
  require 0 <= bank < layout.one_in.size
  claim bank <= layout.one_in[bank].trailing_zeros() <= 32

  if bank > 0 { rates_at_least_double(layout, bank - 1) }
}
