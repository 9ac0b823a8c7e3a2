// Measures millions of packets with large tables, which is too slow for an ordinary test.

import lda { Delay, Layout, Packet, Report, Station, Summary }

const batch_size = 1000
const packet_count = 5_000_000

// Every packet takes 1,500 ns. The first `lost_per_batch` of each batch never arrive, and the rest
// arrive backward.
fn measure(layout: Layout, lost_per_batch: Size) -> Report {
  var sender = Station.new(layout), receiver = Station.new(layout)
  for first in 0..packet_count by batch_size {
    batch = List.filled_by(batch_size, i => {
      Packet { id: u64(first + i), time: 1_800_000_000_000_000_000 + 7 * (first + i) }
    })

    sender.record_all(batch)
    for packet in reverse batch[lost_per_batch..] {
      receiver.record(Packet { ..packet, time: packet.time + 1500 })
    }
  }

  sent = Summary.decode(sender.summary().encode())
  received = receiver.summary()
  report = lda.compare(sent, received)
  if lda.compare_within(sent, received, 1500, 1500) != report { panic("a range changed a report") }
  report
}

fn check_cables(layout: Layout) {
  clean = measure(layout, 0)
  if clean.lost() != 0
      or clean.banks[0].delay != Delay { total: 1500 * packet_count, packets: packet_count } {
    panic("a cable with no loss wasn't measured exactly")
  }

  lossy = measure(layout, 100)
  delay = lossy.delay else panic("a lossy cable had no estimate")
  if lossy.lost() != packet_count / 10 or delay.total != 1500 * delay.packets {
    panic("a lossy cable was measured wrongly")
  }

  if clean.min_strays != 0 or lossy.min_strays != 0 { panic("loss or reordering read as strays") }
}

fn main() {
  check_cables(Layout.new(buckets: 65_536))

  // The two ends record in different ways, so they only agree if both use all of these columns.
  check_cables(Layout.new(buckets: 2_000_003, one_in: [1, 8]))
}
