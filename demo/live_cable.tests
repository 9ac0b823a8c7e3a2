import lda { Delay, Report }
import ../helpers { Passing, split_by_markers, traffic, with_markers }

test "the demo reports just the intervals that it can trust" {
  expect main() == 0
  expect Console.print.calls.map(call => call.args.t) == [
    "interval 7: lost 0 of 1000",
    "  at least 0 strays",
    "  average delay 50000, from 1000 packets",
    "interval 11: lost 0 of 1000",
    "  at least 0 strays",
    "  average delay 50000, from 1000 packets",
  ]
}

// Returns the first interval and the report of each run that a receiver keeps.
fn follow(passings: [Passing], sent: [Summary]) -> List<(u64, Report)> {
  var receiver = Receiver {}
  for passing in passings {
    match passing {
      :packet(one) => receiver.on_packet(one)
      :marker(number) => receiver.on_marker(number)
    }
  }

  receiver.keep_last()
  receiver.kept.map(run => {
    same = sent.filter(one => run.interval <= one.interval <= run.coverage.last_interval)
    (run.interval, lda.compare(lda.merge(same), run))
  })
}

// The receiver is switched on at the id 600, and gets the marker 9 as `damaged`.
fn join_live_cable(damaged: u64) -> List<(u64, Report)> {
  sent = split_by_markers(with_markers(traffic(6000), [7, 8, 9, 10, 11, 12]), interval: 6)
  follow(with_markers(traffic(6000, delay: 50_000), [7, 8, damaged, 10, 11, 12])[600..], sent)
}

test "a receiver joins a live cable, and recovers from getting ahead" {
  reports = join_live_cable(damaged: 13)
  expect reports.map(((interval, _)) => interval) == [7, 11]
  for (_, found) in reports {
    expect found.sent == 1000 and found.lost() == 0 and found.min_strays == 0
    expect found.delay == Delay { total: 50_000_000, packets: 1000 }
  }
}

// The true marker 10 then looks like a repeat. README.md warns of this.
test "a marker that's just one too high isn't noticed" {
  expect join_live_cable(damaged: 10).map(((interval, found)) => (interval, found.lost()))
    == [(7, 0), (8, 1000), (10, -1000), (11, 0)]
}

type Fate = arrives | is_lost | jumps(u8)

// A marker that jumps is at least two too high, and the one after it arrives.
test "a receiver that follows the rules reports no false loss, wherever it joins" (
  fates: List<Fate>,
  joins_at: u8,
) {
  var markers = List<u64?>()
  for fate in fates + [Fate.arrives, :arrives] {
    next = u64(markers.size + 1)
    match fate {
      :arrives => markers.push(next)
      :is_lost => markers.push(none)
      :jumps(extra) => markers.extend([some(next + 2 + u64(extra)), some(next + 1)])
    }
  }

  count = 3 * markers.size
  true_markers = List.filled_by(markers.size, n => some(u64(n + 1)))
  sent = split_by_markers(with_markers(traffic(count), true_markers), interval: 0)

  passings = with_markers(traffic(count, delay: 50), markers)
  first_id = u64(joins_at % (count - 3))
  first_seen = passings.find_where(passing => passing is :packet(one) and one.id == first_id)
  reports = follow(passings[(first_seen else panic("every id passes"))..], sent)
  expect reports.last()?.0 == u64(markers.size - 1)
  for (_, found) in reports {
    expect found.lost() == 0
      and found.delay == Delay { total: 50 * found.sent, packets: found.sent }
  }
}
