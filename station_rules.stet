// The terms that the claims about stations use. They call none of the code that they judge.

import ./placement { summarizes }
import ./station { Station }
import ./summary { Summary }

pub spec fn has_same_layout_and_queue(one: Station, other: Station) -> Bool {
  one.layout == other.layout and one.queue == other.queue and one.queue_count == other.queue_count
}

// The summary has the station's layout, and covers just its queue from `first` to `last`.
pub spec fn covers_run(summary: Summary, station: Station, first: Int, last: Int) -> Bool {
  summary.layout == station.layout
    and summary.coverage.first_interval == first
    and summary.coverage.last_interval == last
    and summary.coverage.queues.count == station.queue_count
    and summary.coverage.queues.present == [station.queue]
}

// The summary has all that the station recorded, as the run from the station's interval to `last`.
pub spec fn is_summary_through(summary: Summary, station: Station, last: Int) -> Bool {
  summarizes(summary, station.recorded) and covers_run(summary, station, station.interval, last)
}

// Closing gave a summary of all that came before the interval `next`, and carried nothing into it.
pub spec fn has_closed(before: Station, after: Station, closed: Summary, next: Int) -> Bool {
  is_summary_through(closed, before, next - 1)
    and after.recorded.is_empty()
    and after.interval == next
}
