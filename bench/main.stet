// Times the package on one second of a 100 Gb/s cable that's full of the smallest Ethernet frames.

import lda { Layout, Packet, Station, Summary }

const batch_size = 4096
const batch_count = 36_330  // This makes 148.8 million packets.

// Returns the summary, and the time that recording took without the time to make the packets.
fn record_second(record: fn(edit Station, [Packet])) -> (Summary, Duration) {
  var station = Station.new(Layout.new()), spent = 0s
  var packets = List.filled(batch_size, Packet { id: 0, time: 0 })
  for batch in 0..batch_count {
    for i in 0..batch_size {
      n = batch * batch_size + i
      packets[i] = Packet { id: u64(n), time: 1_800_000_000_000_000_000 + 7 * n }
    }

    start = Clock.monotonic()
    record(edit station, packets)
    spent += Clock.monotonic() - start
  }

  (station.summary(), spent)
}

fn per_packet(spent: Duration) -> Text {
  "{(spent.float_seconds() * 1e9 / F64(batch_size * batch_count)).to_fixed(2)} ns a packet"
}

// Times the merge of a minute of one-second summaries from 64 queues.
fn time_merge() {
  var summaries = List<Summary>()
  for queue in 0..64 {
    var station = Station.for_queue(Layout.new(), queue, 64)
    for _ in 0..60 {
      station.record_all(List.filled_by(1000, n => Packet {
        id: u64(1000 * summaries.size + n),
        time: n,
      }))

      summaries.push(station.close_interval())
    }
  }

  start = Clock.monotonic()
  merged = lda.merge(summaries)
  spent = Clock.monotonic() - start
  Console.print(
    "merge 64 queues over 60 intervals: {spent} for {merged.packets().with_commas()} packets"
  )
}

fn main() {
  (singly, singly_spent) = record_second((edit station, packets) => {
    for packet in packets { station.record(packet) }
  })

  Console.print("record:     {per_packet(singly_spent)}")

  (batched, batched_spent) = record_second((edit station, packets) => station.record_all(packets))
  Console.print("record_all: {per_packet(batched_spent)}")
  if batched != singly { panic("record_all and record disagree") }

  start = Clock.monotonic()
  encoded = batched.encode()
  report = lda.compare(Summary.decode(encoded), singly)
  spent = Clock.monotonic() - start
  Console.print("encode, decode and compare: {spent} for {encoded.size.with_commas()} bytes")
  Console.print("{report.sent.with_commas()} packets sent, and {report.lost()} lost")
  time_merge()
}
