// The tables that a station reports at the end of an interval, and their encoding.

import bytes { Bytes }
import crc
import ./bucket { Bucket }
import ./layout { Layout }
import ./rules { are_nested, are_sound, count_in, has_right_checksum, is_within }

// The most that a Size can count.
const max_packets = 1 << 56

const checksum_size = 4

// `banks[b][c]` is the bucket of bank b in column c.
pub type Summary {
  pub readonly layout: Layout,
  pub readonly interval: u64,
  pub readonly banks: List<List<Bucket>>,
}
  where banks.size == layout.one_in.size
    and banks.size >= 1
    and (every bank in banks { bank.size == layout.buckets })
    and is_countable(banks[0])
  // A station is proved to keep to this, and `decode` tests it.
  claim could_be_recorded(@banks)

pub Summary is Equal
Summary is Bytes

internal fn Summary.new(
  take layout: Layout,
  interval: u64,
  take banks: List<List<Bucket>>,
) -> Summary {
  proved require are_nested(banks)

  Summary { layout, interval, banks }
}

fn is_countable(bank: [Bucket]) -> Bool {
  claim result == (count_in(bank) <= max_packets)

  bank.sum(bucket => i128(bucket.count)) <= max_packets
}

// A summary may come from outside, and one that broke these rules could overflow a report's totals,
// support its estimate with more packets than were sent, or have banks that contradict each other.
// It doesn't try to find ids that have the check values.
fn could_be_recorded(banks: [List<Bucket>]) -> Bool {
  claim result == are_nested(banks)

  for b, bank in banks {
    for column, bucket in bank {
      sparser = banks.get(b + 1)?.get(column) else Bucket {}
      if not bucket.could_include(sparser) { return false }
    }
  }

  true
}

// Returns how many packets the station recorded.
pub fn Summary.packets(self) -> Int {
  claim never panics

  @banks[0].sum(bucket => bucket.count)
}

pub type DecodeError = bad_checksum | invalid_summary

DecodeError is Shown {
  fn text(self) -> Text {
    match self {
      :bad_checksum => "the summary is damaged or incomplete"
      :invalid_summary => "the bytes aren't a summary, or its layout and buckets don't fit together"
    }
  }
}

// Returns the summary in Stet's binary format, followed by its little-endian CRC-32C. The checksum
// is needed because nothing else would reveal a damaged time sum.
pub fn Summary.encode(self) -> List<u8> {
  claim Summary.decode(result) == self
  claim has_right_checksum(result)

  var encoded = bytes.encode(self)
  encoded.put_le32(crc.crc32c(0, encoded))
  encoded
}

pub fn Summary.decode(encoded: [u8]) -> Summary fails DecodeError {
  claim never panics
  claim if not has_right_checksum(encoded) { fails :bad_checksum }
  claim if has_right_checksum(encoded) { succeeds or fails :invalid_summary }

  if encoded.size < checksum_size { fail :bad_checksum }
  body = encoded[..encoded.size - checksum_size]
  if encoded.load_le32(body.size) != crc.crc32c(0, body) { fail :bad_checksum }
  bytes.try_decode<Summary>(body) else fail :invalid_summary
}

internal proof fn summary_is_sound(summary: Summary) {
  claim are_sound(summary.banks)

  full = summary.banks[0]
  prove every b in 0..summary.banks.size { is_within(summary.banks[b], full) } by {
    prove every c in 0..full.size { summary.banks[b][c].count <= full[c].count }
  }

  prove every bank in summary.banks { count_in(bank) <= count_in(full) }
}
