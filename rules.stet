// The terms that the package's claims use. They're written from the spec, and call none of the
// code that they judge.

import crc
import ./bucket { Bucket }
import ./report { BankReport, Delay }

pub spec fn usable(sent: Bucket, received: Bucket) -> Bool {
  sent.count == received.count and sent.check == received.check and sent.count != 0
}

pub spec fn disagree(a: Bucket, b: Bucket) -> Bool { a.count != b.count or a.check != b.check }

// How many packets a bucket contributes to an estimate.
pub spec fn support_in(sent: Bucket, received: Bucket) -> Int {
  if usable(sent, received) { sent.count } else { 0 }
}

// How much delay a bucket contributes.
pub spec fn delay_in(sent: Bucket, received: Bucket) -> Int {
  if usable(sent, received) { received.time_sum - sent.time_sum } else { 0 }
}

// How many strays or duplicates a bucket shows.
pub spec fn strays_in(sent: Bucket, received: Bucket) -> Int {
  if received.count > sent.count { return received.count - sent.count }
  if received.count == sent.count and received.check != sent.check { 1 } else { 0 }
}

pub spec fn strays_in_bank(sent: [Bucket], received: [Bucket]) -> Int {
  range_list(0, min(sent.size, received.size)).sum(c => strays_in(sent[c], received[c]))
}

pub spec fn count_in(bank: [Bucket]) -> Int { bank.sum(bucket => bucket.count) }

pub spec fn is_delay(delay: Delay?, total: Int, packets: Int) -> Bool {
  if delay is some(found) {
    found.total == total and found.packets == packets
  } else {
    packets == 0
  }
}

// A bank's delay is that of all its usable buckets, and of no others.
pub spec fn is_bank_delay(delay: Delay?, sent: [Bucket], received: [Bucket]) -> Bool {
  columns = range_list(0, sent.size)
  sent.size == received.size
    and is_delay(
      delay,
      columns.sum(c => delay_in(sent[c], received[c])),
      columns.sum(c => support_in(sent[c], received[c])),
    )
}

pub spec fn counts_buckets(report: BankReport, sent: [Bucket], received: [Bucket]) -> Bool {
  columns = range_list(0, sent.size)
  sent.size == received.size
    and report.usable_buckets == columns.count(c => usable(sent[c], received[c]))
    and report.spoiled_buckets == columns.count(c => disagree(sent[c], received[c]))
}

pub spec fn have_same_shape(sent: [List<Bucket>], received: [List<Bucket>]) -> Bool {
  sent.size >= 1 and sent.size == received.size and every bank in 0..sent.size {
    sent[bank].size == sent[0].size and received[bank].size == sent[0].size
  }
}

pub spec fn usable_at(
  sent: [List<Bucket>],
  received: [List<Bucket>],
  bank: Int,
  column: Int,
) -> Bool {
  0 <= bank < sent.size
    and bank < received.size
    and 0 <= column < sent[bank].size
    and column < received[bank].size
    and usable(sent[bank][column], received[bank][column])
}

pub spec fn has_no_usable_bucket(sent: [List<Bucket>], received: [List<Bucket>]) -> Bool {
  every bank in 0..sent.size {
    every column in 0..sent[bank].size { not usable_at(sent, received, bank, column) }
  }
}

// The support of a column's first usable bucket, looking from `bank` on, or 0 if it has none.
pub spec fn column_support(
  sent: [List<Bucket>],
  received: [List<Bucket>],
  column: Int,
  bank: Int,
) -> Int {
  decreases sent.size - bank
  claim result >= 0

  if bank >= sent.size { return 0 }
  if usable_at(sent, received, bank, column) { return sent[bank][column].count }
  column_support(sent, received, column, bank + 1)
}

// The delay of that same bucket.
pub spec fn column_delay(
  sent: [List<Bucket>],
  received: [List<Bucket>],
  column: Int,
  bank: Int,
) -> Int {
  decreases sent.size - bank

  if bank >= sent.size { return 0 }
  if usable_at(sent, received, bank, column) {
    return delay_in(sent[bank][column], received[bank][column])
  }

  column_delay(sent, received, column, bank + 1)
}

// The combined delay is that of each column's first usable bucket, and of no others.
pub spec fn is_combined_delay(
  delay: Delay?,
  sent: [List<Bucket>],
  received: [List<Bucket>],
) -> Bool {
  if sent.size == 0 { return false }
  columns = range_list(0, sent[0].size)
  is_delay(
    delay,
    columns.sum(c => column_delay(sent, received, c, 0)),
    columns.sum(c => column_support(sent, received, c, 0)),
  )
}

// The exact average of some packets with this total delay is from `lowest` to `highest`.
pub spec fn average_is_in_range(total: Int, packets: Int, lowest: Int, highest: Int) -> Bool {
  lowest * packets <= total <= highest * packets
}

// A report's delay, or a bank's, has its average in the range, unless it's none.
pub spec fn delay_is_in_range(delay: Delay?, lowest: Int, highest: Int) -> Bool {
  if delay is some(found) {
    average_is_in_range(found.total, found.packets, lowest, highest)
  }
}

// Every usable bucket has an average delay from `lowest` to `highest`.
pub spec fn usable_buckets_are_in_range(
  sent: [List<Bucket>],
  received: [List<Bucket>],
  lowest: Int,
  highest: Int,
) -> Bool {
  every bank in 0..sent.size {
    every column in 0..sent[bank].size {
      if usable_at(sent, received, bank, column) {
        total = received[bank][column].time_sum - sent[bank][column].time_sum
        average_is_in_range(total, sent[bank][column].count, lowest, highest)
      }
    }
  }
}

// A bank like this can't overflow a report's totals.
pub spec fn is_bounded(bank: [Bucket]) -> Bool {
  count_in(bank) <= 1 << 56 and has_bounded_times(bank)
}

pub spec fn has_bounded_times(bank: [Bucket]) -> Bool {
  every bucket in bank {
    -bucket.count * (1 << 63) <= bucket.time_sum <= bucket.count * (1 << 63)
  }
}

pub spec fn is_within(bank: [Bucket], full: [Bucket]) -> Bool {
  bank.size == full.size
    and every column in 0..bank.size { bank[column].count <= full[column].count }
}

pub spec fn are_sound(banks: [List<Bucket>]) -> Bool {
  banks.size >= 1 and every bank in banks { is_bounded(bank) and is_within(bank, banks[0]) }
}

// The whole is the part plus some more packets, or plus nothing at all.
pub spec fn is_part_of(part: Bucket, whole: Bucket) -> Bool {
  more = whole.count - part.count
  more >= 0
    and -more * (1 << 63) <= whole.time_sum - part.time_sum <= more * ((1 << 63) - 1)
    and (more > 0 or whole.check == part.check)
}

// A bucket could hold the next bank's bucket in its column, or an empty one if it's in the last.
pub spec fn is_nested_at(banks: [List<Bucket>], bank: Int, column: Int) -> Bool {
  require 0 <= bank < banks.size, 0 <= column < banks[bank].size

  next = banks.get(bank + 1)?.get(column) else Bucket {}
  is_part_of(Bucket {}, next) and is_part_of(next, banks[bank][column])
}

pub spec fn are_nested(banks: [List<Bucket>]) -> Bool {
  every bank in 0..banks.size {
    every column in 0..banks[bank].size { is_nested_at(banks, bank, column) }
  }
}

// The last four bytes are the little-endian CRC-32C of all the others.
pub spec fn has_right_checksum(encoded: [u8]) -> Bool {
  end = encoded.size - 4
  end >= 0 and encoded.le32(end) == crc.crc32c_of(0, encoded[..end])
}
