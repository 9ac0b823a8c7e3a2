// The tables that a station reports at the end of an interval, and their encoding.

import bytes { Bytes }
import crc
import ./bucket { Bucket }
import ./coverage { Coverage }
import ./layout { Layout }
import ./rules { are_nested, are_sound, count_in, has_right_checksum, is_within }

// The most that a Size can count.
internal const max_packets = 1 << 56

const checksum_size = 4

// `banks[b][c]` is the bucket of bank b in column c.
pub type Summary {
  pub readonly layout: Layout,
  // This repeats `coverage.first_interval`. The first version had no coverage, since a summary was
  // always of one interval, and programs that import the package still read this field.
  pub readonly interval: u64,
  pub readonly coverage: Coverage,
  pub readonly banks: List<List<Bucket>>,
} where interval == coverage.first_interval and fits_layout(banks, layout)
  // A station is proved to keep to this, and `decode` tests it.
  claim could_be_recorded(@banks)

pub Summary is Equal

internal fn Summary.new(
  take layout: Layout,
  take coverage: Coverage,
  take banks: List<List<Bucket>>,
) -> Summary {
  proved require are_nested(banks)

  Summary { layout, interval: coverage.first_interval, coverage, banks }
}

fn fits_layout(banks: [List<Bucket>], layout: Layout) -> Bool {
  banks.size == layout.one_in.size
    and banks.size >= 1
    and (banks.all(bank => bank.size == layout.buckets))
    and is_countable(banks[0])
}

fn is_countable(bank: [Bucket]) -> Bool {
  claim result == (count_in(bank) <= max_packets)

  bank.sum(bucket => i128(bucket.count)) <= max_packets
}

// A summary may come from outside, and one that broke these rules could overflow a report's totals,
// support its estimate with more packets than were sent, or have banks that contradict each other.
// It doesn't try to find ids that have the check values.
fn could_be_recorded(banks: [List<Bucket>]) -> Bool {
  claim result == are_nested(banks)

  for b, bank in banks {
    for column, bucket in bank {
      sparser = banks.get(b + 1)?.get(column) else Bucket {}
      if not bucket.could_include(sparser) { return false }
    }
  }

  true
}

// Returns how many packets it covers.
pub fn Summary.packets(self) -> Int {
  claim never panics

  @banks[0].sum(bucket => bucket.count)
}

pub type DecodeError = bad_checksum | invalid_summary

DecodeError is Shown {
  fn text(self) -> Text {
    match self {
      :bad_checksum => "the summary is damaged or incomplete"
      :invalid_summary =>
        "the bytes aren't a summary, or its coverage, layout or buckets are impossible"
    }
  }
}

// A complete summary of one interval is sent as this, which is all that the first version reads.
data FirstFormat is Bytes { layout: Layout, interval: u64, banks: List<List<Bucket>> }

// Any other summary is sent as this, after the prefix.
data SecondFormat is Bytes { layout: Layout, coverage: Coverage, banks: List<List<Bucket>> }

// Stet's binary format reserves this byte, so the first version refuses what begins with it.
const second_format_prefix: u8 = 0xff

// What either format is read into, before its banks are checked.
data UncheckedSummary { layout: Layout, coverage: Coverage, banks: List<List<Bucket>> }

// Returns the summary in Stet's binary format, followed by its little-endian CRC-32C. The checksum
// is needed because nothing else would reveal a damaged time sum.
pub fn Summary.encode(self) -> List<u8> {
  claim Summary.decode(result) == self
  claim has_right_checksum(result)
  claim if @coverage.is_whole_interval() {
    bytes.spells(result[..result.size - 4], FirstFormat {
      layout: @layout,
      interval: @interval,
      banks: @banks,
    })
  } else {
    read_first_format(result[..result.size - 4]) is none
  }

  var encoded = List<u8>()
  if @coverage.is_whole_interval() {
    encoded = bytes.encode(FirstFormat { layout: @layout, interval: @interval, banks: @banks })
  } else {
    encoded.push(second_format_prefix)
    bytes.encode_to(
      SecondFormat { layout: @layout, coverage: @coverage, banks: @banks },
      edit encoded,
    )
  }

  spec body = encoded
  encoded.put_le32(crc.crc32c(0, encoded))
  prove encoded[..encoded.size - 4] == body
  encoded
}

pub fn Summary.decode(encoded: [u8]) -> Summary fails DecodeError {
  claim never panics
  claim if not has_right_checksum(encoded) { fails :bad_checksum }
  claim if has_right_checksum(encoded) { succeeds or fails :invalid_summary }

  if encoded.size < checksum_size { fail :bad_checksum }
  body = encoded[..encoded.size - checksum_size]
  if encoded.load_le32(body.size) != crc.crc32c(0, body) { fail :bad_checksum }
  UncheckedSummary { layout, coverage, banks } = read_either_format(body) else fail :invalid_summary
  if not (fits_layout(banks, layout) and could_be_recorded(banks)) { fail :invalid_summary }
  Summary.new(layout, coverage, banks)
}

fn read_either_format(body: [u8]) -> UncheckedSummary? {
  if body.first() == second_format_prefix {
    SecondFormat { layout, coverage, banks } = try bytes.try_decode<SecondFormat>(body[1..])
    return UncheckedSummary { layout, coverage, banks }
  }

  FirstFormat { layout, interval, banks } = try read_first_format(body)
  UncheckedSummary { layout, coverage: Coverage.whole_interval(interval), banks }
}

// The first version reads every summary this way.
fn read_first_format(body: [u8]) -> FirstFormat? {
  claim if body.size > 0 and body[0] == second_format_prefix { result is none }

  bytes.try_decode<FirstFormat>(body)
}

internal proof fn summary_is_sound(summary: Summary) {
  claim are_sound(summary.banks)

  full = summary.banks[0]
  prove every b in 0..summary.banks.size { is_within(summary.banks[b], full) } by {
    prove every c in 0..full.size { summary.banks[b][c].count <= full[c].count }
  }

  prove every bank in summary.banks { count_in(bank) <= count_in(full) }
}
