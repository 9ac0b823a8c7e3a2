// Merges as many summaries as a real port makes, and more, which is too slow for an ordinary test.

import lda { Delay, Layout, Packet, Station, Summary }

const gap = 100
const delay = 1550

// Returns every queue's summary of every interval at one end. The clock ends each interval but the
// last, so some packets cross into the next one on their way.
fn record_end(
  layout: Layout,
  queues: Int,
  intervals: Int,
  per_interval: Int,
  lag: Int,
) -> List<Summary> {
  var stations = List.filled_by(queues, queue => Station.for_queue(layout, queue, queues))
  var summaries = List<Summary>()
  for n in 0..intervals * per_interval {
    time = gap * n + lag
    if stations[0].interval < u64(min(time / (gap * per_interval), intervals - 1)) {
      for edit station in stations { summaries.push(station.close_interval()) }
    }

    stations[n % queues].record(Packet { id: u64(n), time })
  }

  summaries + stations.map(station => station.summary())
}

fn check_port(layout: Layout, sending: Int, receiving: Int, intervals: Int, per_interval: Int) {
  sent = lda.merge(record_end(layout, sending, intervals, per_interval, 0))
  received = lda.merge(record_end(layout, receiving, intervals, per_interval, delay).reversed())
  report = lda.compare(Summary.decode(sent.encode()), received)
  packets = intervals * per_interval
  if report.lost() != 0 or report.delay != Delay { total: delay * packets, packets } {
    panic("{sending} and {receiving} queues over {intervals} intervals weren't measured exactly")
  }
}

// One queue's summaries come late, after all the others have been merged into a run.
fn check_late_queue(layout: Layout, intervals: Int) {
  summaries = record_end(layout, 4096, intervals, 100, 0)
  late = summaries.chunks(4096).map(interval => interval[4095])
  run = lda.merge(summaries.chunks(4096).map(interval => lda.merge(interval[..4095])))
  if run.coverage.missing_queues() != [4095] { panic("the late queue should be missing") }
  if lda.merge([Summary.decode(run.encode())] + late) != lda.merge(summaries) {
    panic("the late queue didn't complete the run")
  }
}

// Each of the receiver's queues misses different markers, and queue 0 misses all but the last.
fn check_lost_markers(layout: Layout, queues: Int, intervals: Int, per_interval: Int) {
  var stations = List.filled_by(queues, queue => Station.for_queue(layout, queue, queues))
  var summaries = List<Summary>()
  for marker in 1..=intervals {
    for n in (marker - 1) * per_interval..marker * per_interval {
      stations[n % queues].record(Packet { id: u64(n), time: gap * n + delay })
    }

    for queue in 0..queues {
      if marker == intervals or (queue > 0 and (marker + queue) % (1 + queue % 7) == 0) {
        summaries.push(stations[queue].close_at_marker(u64(marker)))
      }
    }
  }

  sent = lda.merge(record_end(layout, 1, intervals, per_interval, 0))
  report = lda.compare(sent, lda.merge(summaries))
  packets = intervals * per_interval
  if report.lost() != 0 or report.delay != Delay { total: delay * packets, packets } {
    panic("{queues} queues that missed markers over {intervals} intervals weren't measured exactly")
  }
}

fn main() {
  check_port(Layout.new(), 64, 48, 60, 50_000)

  // A merge that looked at every pair of summaries would take minutes over these.
  tiny = Layout.new(2, [1])
  check_port(tiny, 4096, 4095, 60, 10_000)
  check_port(tiny, 1, 2, 200_000, 20)
  check_late_queue(tiny, 60)

  check_lost_markers(Layout.new(), 64, 60, 100_000)
  check_lost_markers(tiny, 4096, 60, 10_000)
  check_lost_markers(tiny, 3, 200_000, 20)
}
