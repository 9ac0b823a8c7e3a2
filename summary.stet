// The tables that a station reports at the end of an interval, and their encoding.

import bytes { Bytes }
import crc
import ./bucket { Bucket }
import ./layout { Layout }
import ./rules { are_sound, count_in, has_bounded_times, has_right_checksum, is_within }

// The most that a Size can count.
const max_packets = 1 << 56

const checksum_size = 4

// `banks[b][c]` is the bucket of bank b in column c.
pub type Summary {
  pub readonly layout: Layout,
  pub readonly interval: u64,
  pub readonly banks: List<List<Bucket>>,
}
  where banks.size == layout.one_in.size
    and banks.size >= 1
    and (every bank in banks { bank.size == layout.buckets })
    and could_be_recorded(banks)

pub Summary is Equal
Summary is Bytes

internal fn Summary.new(
  take layout: Layout,
  interval: u64,
  take banks: List<List<Bucket>>,
) -> Summary {
  // allow(slow-guard): it runs once for an interval, and costs no more than building the banks.
  Summary { layout, interval, banks }
}

// A summary may come from outside, and one that broke these rules could overflow a report's totals,
// or support its estimate with more packets than were sent.
fn could_be_recorded(banks: [List<Bucket>]) -> Bool {
  require banks.size >= 1, every bank in banks { bank.size == banks[0].size }
  claim if result { count_in(banks[0]) <= max_packets }
  claim if result {
    every bank in banks { is_within(bank, banks[0]) and has_bounded_times(bank) }
  }

  full = banks[0]
  if full.sum(bucket => i128(bucket.count)) > max_packets { return false }
  for bank in banks {
    for column, bucket in bank {
      if bucket.count > full[column].count or not bucket.has_possible_time_sum() { return false }
    }
  }

  true
}

// Returns how many packets the station recorded.
pub fn Summary.packets(self) -> Int {
  claim never panics

  @banks[0].sum(bucket => bucket.count)
}

pub type DecodeError = bad_checksum | invalid_summary

DecodeError is Shown {
  fn text(self) -> Text {
    match self {
      :bad_checksum => "the summary is damaged or incomplete"
      :invalid_summary => "the bytes aren't a summary that a station could have made"
    }
  }
}

// Returns the summary in Stet's binary format, followed by its little-endian CRC-32C. The checksum
// is needed because nothing else would reveal a damaged time sum.
pub fn Summary.encode(self) -> List<u8> {
  claim Summary.decode(result) == self
  claim has_right_checksum(result)

  var encoded = bytes.encode(self)
  encoded.put_le32(crc.crc32c(0, encoded))
  encoded
}

pub fn Summary.decode(encoded: [u8]) -> Summary fails DecodeError {
  claim never panics
  claim if not has_right_checksum(encoded) { fails :bad_checksum }
  claim if has_right_checksum(encoded) { succeeds or fails :invalid_summary }

  if encoded.size < checksum_size { fail :bad_checksum }
  body = encoded[..encoded.size - checksum_size]
  if encoded.load_le32(body.size) != crc.crc32c(0, body) { fail :bad_checksum }
  bytes.try_decode<Summary>(body) else fail :invalid_summary
}

internal proof fn summary_is_sound(summary: Summary) {
  claim are_sound(summary.banks)

  full = summary.banks[0]
  prove every bank in summary.banks { count_in(bank) <= count_in(full) }
}
