// Goes through the intervals that some parts of a merge span. There can be 2^64 of them, so it
// takes a stretch at a time, within which no part begins or ends.

part proofs/sweep

import ./coverage { Coverage }
import ./merge_rules { all_end_by, are_in_order, parts_in }

// The stretch is the intervals from `first` to `last`, and `current` is the parts that each has.
pub type Sweep {
  pub readonly parts: [Coverage],
  pub readonly end: u64,
  pub readonly first: u64,
  pub readonly last: u64,
  pub readonly current: List<Coverage>,
  // The first of the parts that hasn't begun.
  next: Int,
}
  claim @first <= @last <= @end
  claim every interval in @first..@last + 1 { parts_in(@parts, interval) == @current }
  claim are_in_order(@parts) and all_end_by(@parts, @end)
  claim has_reached(@parts, @first, @next, @current)
  claim every i in @next..@parts.size { @parts[i].first_interval > @last }

// Returns a sweep at its first stretch. No part goes past the interval `end`.
pub fn Sweep.new(parts: [Coverage], end: u64) -> Sweep {
  proved require parts.size > 0, are_in_order(parts), all_end_by(parts, end)
  claim never panics
  claim result.parts == parts and result.end == end and result.first == parts[0].first_interval
  claim result.current.size > 0

  stretch_from(parts, end, parts[0].first_interval, [], 0)
}

// Returns the sweep at its next stretch.
pub fn Sweep.advanced(take self) -> Sweep {
  proved require @last < @end
  claim never panics
  claim result.parts == old @parts and result.end == old @end and result.first == old @last + 1

  first = @last + 1
  proof ended_parts_stay_ended(@parts[..@next], @first, first)
  var continuing = take @current
  continuing.retain(part => part.last_interval >= first)
  stretch_from(@parts, @end, first, continuing, @next)
}

// Adds the parts that begin in the interval `first`, and finds how long nothing changes after that.
fn stretch_from(
  parts: [Coverage],
  end: u64,
  first: u64,
  take current: List<Coverage>,
  take next: Int,
) -> Sweep {
  proved require are_in_order(parts), all_end_by(parts, end), first <= end
  proved require has_reached(parts, first, next, current)
  claim never panics
  claim result.parts == parts and result.end == end and result.first == first

  while next < parts.size and parts[next].first_interval == first {
    decreases parts.size - next

    // `current` is the parts that have begun and haven't ended.
    invariant has_reached(parts, first, next, current)

    current.push(parts[next])
    next += 1
  }

  var last = if next < parts.size { parts[next].first_interval - 1 } else { end }
  for part in current { last = min(last, part.last_interval) }
  proof nothing_changes_until(parts, next, current, first, last)
  Sweep { parts, end, first, last, current, next }
}
