// Compares the summaries from the two ends of a cable.

import ./bucket { Bucket }
import ./summary { Summary }

// The total delay of some packets, in the unit of their times, and how many they are.
pub data Delay { total: i128, packets: Int } where packets > 0

pub fn Delay.average(self) -> F64 { F64(@total) / F64(@packets) }

// What one bank shows by itself. A bucket that's empty at both ends is neither usable nor spoiled.
pub data BankReport { one_in: Int, usable_buckets: Int, spoiled_buckets: Int, delay: Delay? }

// `delay` draws on all of the banks, and is none if none has a usable bucket. `banks[0]` is the
// full bank.
pub data Report { sent: Size, received: Size, delay: Delay?, banks: List<BankReport> }

// Returns the net loss, which is negative if duplicates and strays outnumber the lost packets.
pub fn Report.lost(self) -> Int { @sent - @received }

// Returns the net loss as a fraction of what was sent, or none if nothing was.
pub fn Report.loss_rate(self) -> F64? {
  if @sent == 0 { none } else { F64(@lost()) / F64(@sent) }
}

pub type Mismatch = different_layouts | different_intervals

Mismatch is Shown {
  fn text(self) -> Text {
    match self {
      :different_layouts => "the two stations have different buckets, sampling rates or seeds"
      :different_intervals => "the two summaries are of different intervals"
    }
  }
}

pub fn compare(sent: Summary, received: Summary) -> Report fails Mismatch {
  if sent.layout != received.layout { fail :different_layouts }
  if sent.interval != received.interval { fail :different_intervals }

  banks = List.filled_by(sent.banks.size, bank => {
    bank_report(sent.layout.one_in[bank], sent.banks[bank], received.banks[bank])
  })

  delay = combined_delay(sent.banks, received.banks)
  Report { sent: sent.packets(), received: received.packets(), delay, banks }
}

fn agree(sent: Bucket, received: Bucket) -> Bool {
  sent.count == received.count and sent.check == received.check
}

fn is_usable(sent: Bucket, received: Bucket) -> Bool { sent.count > 0 and agree(sent, received) }

fn bank_report(one_in: Int, sent: [Bucket], received: [Bucket]) -> BankReport {
  var usable_buckets = 0, spoiled_buckets = 0, total = i128(0), packets = 0
  for column, bucket in sent {
    if is_usable(bucket, received[column]) {
      usable_buckets += 1
      total += received[column].time_sum - bucket.time_sum
      packets += bucket.count
    } else if not agree(bucket, received[column]) {
      spoiled_buckets += 1
    }
  }

  BankReport { one_in, usable_buckets, spoiled_buckets, delay: delay_if_supported(total, packets) }
}

// The buckets in a column hold smaller and smaller parts of the same packets. So the first usable
// one has the most to tell, and adding a second would count its packets twice.
fn combined_delay(sent: [List<Bucket>], received: [List<Bucket>]) -> Delay? {
  var total = i128(0), packets = 0
  for column in 0..sent[0].size {
    bank = densest_usable_bank(sent, received, column) else continue
    total += received[bank][column].time_sum - sent[bank][column].time_sum
    packets += sent[bank][column].count
  }

  delay_if_supported(total, packets)
}

fn densest_usable_bank(sent: [List<Bucket>], received: [List<Bucket>], column: Int) -> Int? {
  for bank in 0..sent.size {
    if is_usable(sent[bank][column], received[bank][column]) { return bank }
  }

  none
}

fn delay_if_supported(total: i128, packets: Int) -> Delay? {
  if packets == 0 { none } else { Delay { total, packets } }
}
