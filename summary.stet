// The tables that a station reports at the end of an interval, and their encoding.

import bytes { Bytes }
import crc
import ./bucket { Bucket }
import ./layout { Layout }

// The most that a Size can count.
const max_packets = 1 << 56

const checksum_size = 4

// `banks[b][c]` is the bucket of bank b in column c.
pub type Summary {
  pub readonly layout: Layout,
  pub readonly interval: u64,
  pub readonly banks: List<List<Bucket>>,
}
  where banks.size == layout.one_in.size
    and banks.size >= 1
    and (every bank in banks { bank.size == layout.buckets })
    and could_be_recorded(banks)

pub Summary is Equal
Summary is Bytes

internal fn Summary.new(
  take layout: Layout,
  interval: u64,
  take banks: List<List<Bucket>>,
) -> Summary {
  Summary { layout, interval, banks }
}

// A summary may come from outside, and one that broke these rules could overflow a report's totals,
// or support its estimate with more packets than were sent.
fn could_be_recorded(banks: [List<Bucket>]) -> Bool {
  require banks.size >= 1, every bank in banks { bank.size == banks[0].size }

  banks[0].sum(bucket => i128(bucket.count)) <= max_packets and banks.all(bank => {
    every column, bucket in bank {
      bucket.count <= banks[0][column].count and bucket.has_possible_time_sum()
    }
  })
}

// Returns how many packets the station recorded.
pub fn Summary.packets(self) -> Int { @banks[0].sum(bucket => bucket.count) }

pub type DecodeError = bad_checksum | invalid_summary

DecodeError is Shown {
  fn text(self) -> Text {
    match self {
      :bad_checksum => "the summary is damaged or incomplete"
      :invalid_summary => "the bytes aren't a summary that a station could have made"
    }
  }
}

// Returns the summary in Stet's binary format, followed by its little-endian CRC-32C. The checksum
// is needed because nothing else would reveal a damaged time sum.
pub fn Summary.encode(self) -> List<u8> {
  var encoded = bytes.encode(self)
  encoded.put_le32(crc.crc32c(0, encoded))
  encoded
}

pub fn Summary.decode(encoded: [u8]) -> Summary fails DecodeError {
  if encoded.size < checksum_size { fail :bad_checksum }
  body = encoded[..encoded.size - checksum_size]
  if encoded.load_le32(body.size) != crc.crc32c(0, body) { fail :bad_checksum }
  bytes.try_decode<Summary>(body) else fail :invalid_summary
}
