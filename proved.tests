import ./helpers { SmallLayout }
import ./model { plain_report }

// The padding fills some of record_all's blocks.
test "a whole measurement matches a version that keeps every packet" (
  small: SmallLayout,
  times: List<Int>,
  padding: u8,
  lost: u8,
) {
  all_times = times + List.filled_by(padding, n => -n)
  departures = List.filled_by(all_times.size, n => Packet { id: u64(n), time: all_times[n] })
  arrivals = departures.last_items(max(departures.size - lost % 4, 0))
    .map(packet => Packet { ..packet, time: ~packet.time })
  layout = small.layout()
  expect measure(layout, departures, arrivals) == plain_report(layout, departures, arrivals)
}

test "the laws about markers hold for calls that do return" (
  small: SmallLayout,
  earlier: List<List<Packet>>,
  last: List<Packet>,
  marker_arrives: List<Bool>,
) {
  queue = Station.for_queue(small.layout(), 2, 5, interval: 7)
  expect a_run_is_its_intervals_merged(queue, earlier + [last])
  expect any_marker_restores_step(Station.new(small.layout(), interval: 7), queue, marker_arrives)
}
