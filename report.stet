// Compares the summaries from the two ends of a cable.

import ./bucket { Bucket }
import ./rules {
  are_sound, column_delay, column_support, count_in, counts_buckets, delay_in, disagree,
  has_no_usable_bucket, have_same_shape, is_bank_delay, is_bounded, is_combined_delay, strays_in,
  strays_in_bank, support_in, usable, usable_at, usable_buckets_are_in_range,
}
import ./summary { Summary, summary_is_sound }

// The total delay of some packets, in the unit of their times, and how many they are.
pub data Delay { total: i128, packets: Int } where packets > 0

pub fn Delay.average(self) -> F64 {
  claim identical(result, F64(@total) / F64(@packets))

  F64(@total) / F64(@packets)
}

// What one bank shows by itself. A bucket that's empty at both ends is neither usable nor spoiled.
pub data BankReport { one_in: Int, usable_buckets: Int, spoiled_buckets: Int, delay: Delay? }

// `delay` draws on all of the banks, and is none if none has a usable bucket. `banks[0]` is the
// full bank. At least `min_strays` of the received packets were duplicates or weren't among those
// sent. Loss can hide more of them.
pub data Report {
  sent: Size,
  received: Size,
  min_strays: Int,
  delay: Delay?,
  banks: List<BankReport>,
}

// Returns the net loss, which is negative if duplicates and strays outnumber the lost packets.
pub fn Report.lost(self) -> Int {
  claim @received + result == @sent

  @sent - @received
}

// Returns the net loss as a fraction of what was sent, or none if nothing was.
pub fn Report.loss_rate(self) -> F64? {
  claim (result is none) == (@sent == 0)
  claim if result is some(rate) { identical(rate, F64(@sent - @received) / F64(@sent)) }

  if @sent == 0 { none } else { F64(@lost()) / F64(@sent) }
}

pub type Mismatch =
  | different_layouts
  | different_intervals
  | incomplete_sender
  | incomplete_receiver

Mismatch is Shown {
  fn text(self) -> Text {
    match self {
      :different_layouts => "the two stations have different buckets, sampling rates or seeds"
      :different_intervals => "the two summaries are of different intervals"
      :incomplete_sender => "the sender's summary is missing some of its queues"
      :incomplete_receiver => "the receiver's summary is missing some of its queues"
    }
  }
}

pub fn compare(sent: Summary, received: Summary) -> Report fails Mismatch {
  claim never panics
  claim if sent.layout != received.layout {
    fails :different_layouts
  } else if sent.coverage.first_interval != received.coverage.first_interval
      or sent.coverage.last_interval != received.coverage.last_interval {
    fails :different_intervals
  } else if not sent.coverage.is_complete() {
    fails :incomplete_sender
  } else if not received.coverage.is_complete() {
    fails :incomplete_receiver
  } else {
    succeeds
  }

  claim if succeeds { result.sent == count_in(sent.banks[0]) }
  claim if succeeds { result.received == count_in(received.banks[0]) }
  claim if succeeds {
    result.min_strays == strays_in_bank(sent.banks[0], received.banks[0])
  }

  claim if succeeds {
    result.banks.size == sent.banks.size and every bank in 0..sent.banks.size {
      is_bank_delay(result.banks[bank].delay, sent.banks[bank], received.banks[bank])
        and counts_buckets(result.banks[bank], sent.banks[bank], received.banks[bank])
        and result.banks[bank].one_in == sent.layout.one_in[bank]
    }
  }

  claim if succeeds { is_combined_delay(result.delay, sent.banks, received.banks) }
  claim if succeeds {
    (result.delay is none) == has_no_usable_bucket(sent.banks, received.banks)
  }

  claim if succeeds and result.delay is some(delay) {
    delay.packets <= result.sent and delay.packets <= result.received
  }

  if sent.layout != received.layout { fail :different_layouts }
  if sent.coverage.first_interval != received.coverage.first_interval
      or sent.coverage.last_interval != received.coverage.last_interval {
    fail :different_intervals
  }

  if not sent.coverage.is_complete() { fail :incomplete_sender }
  if not received.coverage.is_complete() { fail :incomplete_receiver }
  proof summary_is_sound(sent)
  proof summary_is_sound(received)

  banks = List.filled_by(sent.banks.size, bank => {
    bank_report(sent.layout.one_in[bank], sent.banks[bank], received.banks[bank])
  })

  min_strays = count_strays(sent.banks[0], received.banks[0])
  delay = combined_delay(sent.banks, received.banks)
  Report { sent: sent.packets(), received: received.packets(), min_strays, delay, banks }
}

pub type RangeError = bad_range | implausible_delay

RangeError is Shown {
  fn text(self) -> Text {
    match self {
      :bad_range => "the lowest delay is above the highest"
      :implausible_delay => "a bucket's average delay is outside the range that the cable can have"
    }
  }
}

pub fn compare_within(sent: Summary, received: Summary, lowest: Int, highest: Int) -> Report
    fails Mismatch | RangeError {
  claim never panics
  claim if compare(sent, received) returns report {
    if lowest > highest {
      fails :bad_range
    } else if not usable_buckets_are_in_range(sent.banks, received.banks, lowest, highest) {
      fails :implausible_delay
    } else {
      succeeds and result == report
    }
  }

  claim if compare(sent, received) fails Mismatch(reason) {
    fails Mismatch(same) and same == reason
  }

  report = compare(sent, received)
  if lowest > highest { fail :bad_range }
  if has_usable_bucket_out_of_range(sent.banks, received.banks, lowest, highest) {
    fail :implausible_delay
  }

  report
}

// This looks at buckets that the combined delay passes over too, since a sparse one has fewer
// packets to hide a bad timestamp among. It multiplies the limits so that nothing is rounded.
fn has_usable_bucket_out_of_range(
  sent: [List<Bucket>],
  received: [List<Bucket>],
  lowest: Int,
  highest: Int,
) -> Bool {
  proved require have_same_shape(sent, received), are_sound(sent), are_sound(received)
  claim never panics
  claim result == not usable_buckets_are_in_range(sent, received, lowest, highest)

  for bank, buckets in sent {
    for column, bucket in buckets {
      if not is_usable(bucket, received[bank][column]) { continue }
      total = received[bank][column].time_sum - bucket.time_sum
      packets = i128(bucket.count)
      if not (packets * lowest <= total <= packets * highest) { return true }
    }
  }

  false
}

fn agree(sent: Bucket, received: Bucket) -> Bool {
  sent.count == received.count and sent.check == received.check
}

fn is_usable(sent: Bucket, received: Bucket) -> Bool { sent.count > 0 and agree(sent, received) }

fn bank_report(one_in: Int, sent: [Bucket], received: [Bucket]) -> BankReport {
  proved require sent.size == received.size, is_bounded(sent), is_bounded(received)
  claim never panics
  claim is_bank_delay(result.delay, sent, received)
  claim counts_buckets(result, sent, received) and result.one_in == one_in

  var usable_buckets = 0, spoiled_buckets = 0, total = i128(0), packets = 0
  for column, bucket in sent {
    invariant total == range_list(0, column).sum(c => delay_in(sent[c], received[c]))
    invariant packets == range_list(0, column).sum(c => support_in(sent[c], received[c]))
    invariant usable_buckets == range_list(0, column).count(c => usable(sent[c], received[c]))
    invariant spoiled_buckets == range_list(0, column).count(c => disagree(sent[c], received[c]))
    invariant 0 <= packets <= count_in(sent[..column])
    invariant -packets * (1 << 64) <= total <= packets * (1 << 64)

    if is_usable(bucket, received[column]) {
      usable_buckets += 1
      total += received[column].time_sum - bucket.time_sum
      packets += bucket.count
    } else if not agree(bucket, received[column]) {
      spoiled_buckets += 1
    }
  }

  BankReport { one_in, usable_buckets, spoiled_buckets, delay: delay_if_supported(total, packets) }
}

// A bucket's extra packets are all strays. If it has the right count and the wrong check value, at
// least one has taken a lost packet's place. One that's short may only have lost some.
fn count_strays(sent: [Bucket], received: [Bucket]) -> Int {
  proved require sent.size == received.size, is_bounded(received)
  claim never panics
  claim result == strays_in_bank(sent, received)

  var strays = 0
  for column, bucket in sent {
    invariant 0 <= strays <= count_in(received[..column]) + column

    extra = received[column].count - bucket.count
    if extra > 0 {
      strays += extra
    } else if extra == 0 and not agree(bucket, received[column]) {
      strays += 1
    }
  }

  strays
}

// The buckets in a column hold smaller and smaller parts of the same packets. So the first usable
// one has the most to tell, and adding a second would count its packets twice.
fn combined_delay(sent: [List<Bucket>], received: [List<Bucket>]) -> Delay? {
  proved require have_same_shape(sent, received), are_sound(sent), are_sound(received)
  claim never panics
  claim if result is some(delay) {
    delay.packets <= count_in(sent[0]) and delay.packets <= count_in(received[0])
  }

  claim is_combined_delay(result, sent, received)
  claim (result is none) == has_no_usable_bucket(sent, received)

  var total = i128(0), packets = 0
  for column in 0..sent[0].size {
    invariant total == range_list(0, column).sum(c => column_delay(sent, received, c, 0))
    invariant packets == range_list(0, column).sum(c => column_support(sent, received, c, 0))
    invariant 0 <= packets <= count_in(sent[0][..column])
      and packets <= count_in(received[0][..column])
    invariant -packets * (1 << 64) <= total <= packets * (1 << 64)
    invariant (packets == 0) == every b in 0..sent.size {
      every c in 0..column { not usable_at(sent, received, b, c) }
    }

    bank = densest_usable_bank(sent, received, column) else continue
    total += received[bank][column].time_sum - sent[bank][column].time_sum
    packets += sent[bank][column].count
  }

  delay_if_supported(total, packets)
}

fn densest_usable_bank(sent: [List<Bucket>], received: [List<Bucket>], column: Int) -> Int? {
  proved require have_same_shape(sent, received), 0 <= column < sent[0].size
  claim if result is some(bank) {
    usable_at(sent, received, bank, column)
      and column_support(sent, received, column, 0) == sent[bank][column].count
      and column_delay(sent, received, column, 0)
        == delay_in(sent[bank][column], received[bank][column])
  } else {
    column_support(sent, received, column, 0) == 0
      and column_delay(sent, received, column, 0) == 0
      and every bank in 0..sent.size { not usable_at(sent, received, bank, column) }
  }

  for bank in 0..sent.size {
    if is_usable(sent[bank][column], received[bank][column]) { return bank }
  }

  none
}

fn delay_if_supported(total: i128, packets: Int) -> Delay? {
  if packets == 0 { none } else { Delay { total, packets } }
}
