// A receiver that follows README.md's two rules for a live cable. It starts a station only at a
// marker, and after an earlier marker it drops the station and its last summary.

import lda { Layout, Packet, Station, Summary }

// `last` is the station's last summary, which an earlier marker may yet discredit.
type Receiver { station: Station? = none, last: Summary? = none, kept: List<Summary> = [] }

fn Receiver.on_packet(edit self, packet: Packet) {
  if edit @station is some(station) { station.record(packet) }
}

fn Receiver.on_marker(edit self, marker: u64) {
  edit station = @station else {
    @station = Station.new(Layout.new(), interval: marker)
    return
  }

  run = station.close_at_marker(marker) catch e {
    if e is :earlier_marker {
      @station = none
      @last = none
    }

    return
  }

  @keep_last()
  @last = run
}

fn Receiver.keep_last(edit self) {
  if @last.take() is some(run) { @kept.push(run) }
}

// The receiver is switched on partway through interval 6, and the marker 9 arrives as 13.
fn main() {
  var sender = Station.new(Layout.new(), interval: 6), sent = List<Summary>()
  var receiver = Receiver {}
  for id in 0..6000 {
    sender.record(Packet { id: u64(id), time: 100 * id })
    if id >= 600 {
      receiver.on_packet(Packet { id: u64(id), time: 100 * id + 50_000 })
    }

    if id % 1000 == 999 {
      marker = sender.interval + 1
      sent.push(sender.close_at_marker(marker))
      receiver.on_marker(if marker == 9 { 13 } else { marker })
    }
  }

  receiver.keep_last()  // The measurement is over.
  for run in receiver.kept {
    same = sent.filter(one => run.interval <= one.interval <= run.coverage.last_interval)
    report = lda.compare(lda.merge(same), run)
    Console.print("interval {run.interval}: lost {report.lost()} of {report.sent}")
    Console.print("  at least {report.min_strays} strays")
    if report.delay is some(delay) {
      Console.print("  average delay {delay.average()}, from {delay.packets} packets")
    }
  }
}
