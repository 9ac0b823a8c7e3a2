import codec
import ./helpers { LooseLayout, SmallLayout, covering, summary_of, with_coverage }
import ./merge { merge }
import ./report { Delay, compare }
import ./station { Packet, Station }

fn sample() -> Summary {
  packets = List.filled_by(6, n => Packet { id: u64(n), time: 1_800_000_000_000_000_000 + n })
  summary_of(Layout.new(2, [1, 2], seed: 3), packets, interval: 4)
}

// One for each format.
fn samples() -> List<Summary> {
  [sample(), with_coverage(sample(), covering(4, 6, [0, 2], 3))]
}

fn body_of(summary: Summary) -> List<u8> {
  encoded = summary.encode()
  encoded[..encoded.size - checksum_size]
}

test "decoding undoes encoding" (small: SmallLayout, packets: List<Packet>, coverage: Coverage) {
  summary = summary_of(small.layout(), packets)
  expect Summary.decode(summary.encode()) == summary

  covered = with_coverage(summary, coverage)
  expect Summary.decode(covered.encode()) == covered
}

// The two ends of a cable may run different versions. These bytes are from the first one.
test "the encoding hasn't changed" {
  hex = "83a54b347f3eb60462a203529a36af45e41f0a001cbb63a7f04a1faa52d1ce9d13d41b031f0500"
    + "1cbb63a7f04a1f387f9e573bd2956103a203529a36af45e41f0a001cbb63a7f04a1faa52d1ce9d"
    + "13d41b031f01006827edc4f5311f87701f6d5ec065c10283c502e9ec81ee0203420102d924defc"
  first_version = codec.from_hex(hex) else panic("it should be hex")
  expect Summary.decode(first_version) == sample() and sample().encode() == first_version
  expect Summary.decode(first_version).coverage == covering(4, 4)
}

test "an old peer's summary with the seed 0 still decodes, starts a station, merges and compares" {
  hex = "83a54b347f3eb60761a103529a36af45e419da071faabbdd14b4a4b84c0283c502e9ec81ee010041019610e545"
  sent = Summary.decode(codec.from_hex(hex) else panic("it should be hex"))
  expect codec.hex(sent.encode()) == hex and sent.layout.seed == 0 and sent.interval == 7

  var station = Station.new(sent.layout, interval: 7)
  station.record_all([Packet { id: 1, time: 1050 }, Packet { id: 2, time: 1070 }])
  received = station.close_interval()
  report = compare(sent, received)
  expect report.lost() == 0 and report.delay == Delay { total: 110, packets: 2 }

  idle = Station.for_queue(sent.layout, 0, 1, interval: 8).summary()
  run = Summary.decode(merge([sent, idle]).encode())
  expect compare(run, merge([received, station.summary()])) == report
}

test "the second format hasn't changed" {
  hex = "ff83ea41347f3eb683fe19bea0a6e108826c0245e4420002030761a103529a36af45e419e8031f"
    + "b621a89577981d4f0183c502e9ec81ee01054101bad123b6"
  encoded = codec.from_hex(hex) else panic("it should be hex")
  tables = summary_of(Layout.new(1, [1]), [Packet { id: 1, time: 1000 }])
  summary = with_coverage(tables, covering(7, 8, [0, 2], 3))
  expect codec.hex(summary.encode()) == hex and Summary.decode(encoded) == summary
}

test "one complete interval in the second format decodes, and then encodes in the first" {
  hex = "ff83ea41347f3eb683fe19bea0a6e107826c0245e44100010761a103529a36af45e419da071f"
    + "93d42e6ac82458540283c502e9ec81ee0105410174f10277"
  summary = Summary.decode(codec.from_hex(hex) else panic("it should be hex"))
  expect summary.coverage == covering(7, 7) and summary.interval == 7 and summary.packets() == 2
  expect codec.hex(summary.encode())
    == "83a54b347f3eb60761a103529a36af45e419da071f93d42e6ac82458540283c502e9ec81ee010541011451341e"
}

test "the first version's reader refuses all but one complete interval" {
  coverage = each(covering(4, 5), covering(4, 4, [0], 2), covering(4, 5, [1], 2))
  expect bytes.try_decode<FirstFormat>(body_of(with_coverage(sample(), coverage))) is none
}

test "any flipped bit is refused" {
  encoded = each(samples()).encode()
  for bit in 0..8 * encoded.size {
    var damaged = copy encoded
    damaged[bit / 8] ^= u8(1) << (bit % 8)
    expect Summary.decode(damaged) fails :bad_checksum
  }
}

// The times are real ones, so that the encodings are as long as a busy cable's.
test "damage anywhere in a full-sized summary is refused" {
  packets = List.filled_by(5000, n => Packet { id: u64(n), time: 1_800_000_000_000_000_000 + n })
  summary = summary_of(Layout.new(each(256, 4096), [1, 2, 4, 8, 16]), packets)
  encoded = summary.encode()
  expect encoded.size > 20_000 and Summary.decode(encoded) == summary
  for part in 0..=16 {
    at = (encoded.size - 1) * part / 16
    var damaged = copy encoded
    damaged[at] ^= u8(1) << (part % 8)
    expect Summary.decode(damaged) fails :bad_checksum
    expect Summary.decode(encoded[..at]) fails :bad_checksum
  }
}

test "input that's cut short or too long is refused" {
  encoded = each(samples()).encode()
  for size in 0..encoded.size { expect Summary.decode(encoded[..size]) fails :bad_checksum }
  expect Summary.decode(encoded + [0]) fails :bad_checksum
}

// This has a summary's fields and none of its rules, as a faulty peer's would.
data LooseSummary is Bytes { layout: LooseLayout, interval: u64 = 0, banks: List<List<Bucket>> }

fn with_checksum(body: [u8]) -> List<u8> { concat([body, crc.crc32c(0, body).le_bytes()]) }

fn forge(buckets: Int, one_in: [Int], banks: [List<Bucket>]) -> List<u8> {
  with_checksum(bytes.encode(LooseSummary { layout: LooseLayout { buckets, one_in }, banks }))
}

// A link that adds a CRC-32C of its own and leaves it on makes input like the last of these.
test "input that's cut short or too long is refused, even with a good checksum" {
  summary = each(samples())
  body = body_of(summary)
  for size in 0..body.size {
    expect Summary.decode(with_checksum(body[..size])) fails :invalid_summary
  }

  expect Summary.decode(with_checksum(body + body)) fails :invalid_summary
  expect Summary.decode(with_checksum(summary.encode())) fails :invalid_summary
}

test "a summary with an impossible shape or bucket is refused, even with a good checksum" {
  one = Bucket { count: 1 }
  expect Summary.decode(forge(1, [1, 2], [[one], [one]])).packets() == 1

  refused = [
    with_checksum(""),
    with_checksum("not a summary"),
    forge(0, [1], [[]]),
    forge(1, [], []),
    forge(1, [2], [[one]]),
    forge(1, [1, 2], [[one]]),
    forge(1, [1, 2], [[one], [one, one]]),
    forge(max_packets >> 25, [1], [[one]]),
    forge(1, [1, 2], [[one], [Bucket { count: 2 }]]),
    forge(2, [1], [[one, Bucket { count: max_packets }]]),
    forge(200, [1], [List.filled(200, Bucket { count: max_packets })]),
    forge(1, [1], [[Bucket { time_sum: 1 }]]),
    forge(1, [1], [[Bucket { check: 1 }]]),
    forge(1, [1, 2], [[one], [Bucket { check: 1 }]]),
    forge(1, [1], [[Bucket { count: 1, time_sum: i128(Int.max_value()) + 1 }]]),
    forge(1, [1], [[Bucket { count: 1, time_sum: i128(Int.min_value()) - 1 }]]),
  ]

  for encoded in refused { expect Summary.decode(encoded) fails :invalid_summary }
}

data LooseQueues { count: Int, present: List<Int> }
data LooseCoverage { first_interval: u64, last_interval: u64, queues: LooseQueues }
data LooseRun is Bytes { layout: LooseLayout, coverage: LooseCoverage, banks: List<List<Bucket>> }

fn forge_run(
  first: u64,
  last: u64,
  present: [Int],
  count: Int,
  bucket: Bucket = Bucket {},
) -> List<u8> {
  queues = LooseQueues { count, present }
  coverage = LooseCoverage { first_interval: first, last_interval: last, queues }
  run = LooseRun { layout: LooseLayout { buckets: 1, one_in: [1] }, coverage, banks: [[bucket]] }
  with_checksum(concat([[second_format_prefix], bytes.encode(run)]))
}

test "impossible coverage is refused, even with a good checksum" {
  expect Summary.decode(forge_run(7, 8, [0, 2], 3)).coverage == covering(7, 8, [0, 2], 3)
  expect Summary.decode(forge_run(7, 7, [4095], 4096)).coverage == covering(7, 7, [4095], 4096)
  expect Summary.decode(forge_run(0, u64.max_value(), [0], 1)).coverage.is_complete()

  refused = [
    forge_run(8, 7, [0], 1),
    forge_run(u64.max_value(), 0, [0], 2),
    forge_run(7, 8, [], 0),
    forge_run(7, 8, [0], -1),
    forge_run(7, 8, [0], 4097),
    forge_run(7, 8, [], 1),
    forge_run(7, 8, [], 2),
    forge_run(7, 8, [0, 1], 2),
    forge_run(7, 8, [1], 1),
    forge_run(7, 8, [3], 3),
    forge_run(7, 8, [-1], 3),
    forge_run(7, 8, [1, 1], 3),
    forge_run(7, 8, [2, 0], 3),
    // The second format's banks are held to the same rules as the first's.
    forge_run(7, 8, [0], 1, Bucket { time_sum: 1 }),
  ]

  for encoded in refused { expect Summary.decode(encoded) fails :invalid_summary }
}

fn forge_column(buckets: [Bucket]) -> List<u8> {
  one_in = List.filled_by(buckets.size, bank => 1 << bank)
  forge(1, one_in, buckets.map(bucket => [bucket]))
}

test "a bank that isn't part of the one before it is refused" {
  full = Bucket { count: 3, time_sum: 30, check: 7 }
  part = Bucket { count: 2, time_sum: 20, check: 9 }
  latest = i128(Int.max_value())
  earliest = i128(Int.min_value())
  accepted: List<List<Bucket>> = [
    [full, part, Bucket {}],
    [full, full, part, part],
    [Bucket { ..full, time_sum: 20 + latest }, part],
    [Bucket { ..full, time_sum: 20 + earliest }, part],
  ]

  for column in accepted { expect Summary.decode(forge_column(column)).packets() == 3 }

  refused: List<List<Bucket>> = [
    // The last bank is within the full one, but has more than the middle one.
    [full, Bucket {}, part],
    [full, part, full],
    // Two banks have the same count, and so the same packets, but they differ.
    [full, Bucket { ..full, check: 8 }],
    [full, part, Bucket { ..part, time_sum: 21 }],
    // No time for the one packet that wasn't sampled would make up the difference.
    [Bucket { ..full, time_sum: 21 + latest }, part],
    [Bucket { ..full, time_sum: 19 + earliest }, part],
    // The difference would overflow.
    [full, Bucket { ..part, time_sum: i128.min_value() }],
    [Bucket { ..full, time_sum: i128.min_value() }, part],
  ]

  for column in refused {
    expect Summary.decode(forge_column(column)) fails :invalid_summary
  }
}

test "the fullest summaries can be decoded and compared" {
  early = Bucket { count: max_packets, time_sum: i128(max_packets) * Int.min_value() }
  late = Bucket { count: max_packets, time_sum: i128(max_packets) * Int.max_value() }
  sent = Summary.decode(forge(1, [1], [[early]]))
  received = Summary.decode(forge(1, [1], [[late]]))
  total = i128(max_packets) * u64.max_value()
  expect compare(sent, received).delay == Delay { total, packets: max_packets }
}

// Damage seldom gets past the checksum, so this mends the checksum to reach the code behind it.
test "a changed summary is refused, or is safe to compare" (at: u16, byte: u8) {
  var body = body_of(each(samples()))
  body[Int(at) % body.size] = byte
  changed = Summary.decode(with_checksum(body)) catch e {
    expect e == :invalid_summary
    return
  }

  if changed.coverage.is_complete() {
    expect (compare(changed, changed).delay?.packets else 0) == changed.packets()
  } else {
    expect compare(changed, changed) fails :incomplete_sender
  }
}
