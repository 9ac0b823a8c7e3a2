// Which intervals, and which of an end's queues, a summary covers.

import bytes { Bytes }
import ./merge_rules { has_every_queue, has_queue }

pub const max_queues = 4096

// The queues that are `present`, in rising order, out of an end's `count`. All of an end's queues
// are written as queue 0 of 1, however many there were, so equal coverage is always an equal value.
// Other code leaves that to the three functions below.
pub data Queues { count: Int, present: List<Int> }
  where 1 <= count <= max_queues
    and (1 <= present.size < count or present.size == count == 1)
    and (every queue in present { 0 <= queue < count })
    and (every i in 1..present.size { present[i - 1] < present[i] })

internal fn Queues.complete() -> Queues { Queues { count: 1, present: [0] } }

// Returns the queues that are marked as present, which may be all of them.
internal fn Queues.from_marks(is_present: [Bool]) -> Queues {
  proved require is_present.size <= max_queues, is_present.has(true)
  claim never panics
  claim has_every_queue(result) or result.count == is_present.size
  claim every queue in 0..is_present.size { has_queue(result, queue) == is_present[queue] }

  count = is_present.size
  var present = List<Int>()
  for queue, is_marked in is_present {
    invariant present.size <= queue
      and (present.size == queue) == not is_present[..queue].has(false)

    if is_marked { present.push(queue) }
  }

  if present.size == count { Queues.complete() } else { Queues { count, present } }
}

internal fn Queues.is_complete(self) -> Bool {
  claim result == has_every_queue(self)

  @count == 1
}

// The same queues in each of an unbroken run of intervals.
pub type Coverage {
  pub readonly first_interval: u64,
  pub readonly last_interval: u64,
  internal readonly queues: Queues,
} where first_interval <= last_interval

pub Coverage is Equal, Bytes

internal fn Coverage.new(first_interval: u64, last_interval: u64, take queues: Queues) -> Coverage {
  require first_interval <= last_interval

  Coverage { first_interval, last_interval, queues }
}

internal fn Coverage.whole_interval(interval: u64) -> Coverage {
  Coverage.new(interval, interval, Queues.complete())
}

// Returns whether it covers one interval, and all of its end's queues in that.
internal fn Coverage.is_whole_interval(self) -> Bool {
  claim result == (has_every_queue(@queues) and @first_interval == @last_interval)

  self == Coverage.whole_interval(@first_interval)
}

// Returns whether it covers all of its end's queues.
pub fn Coverage.is_complete(self) -> Bool { @queues.is_complete() }

// Returns how many queues the end has, or none if they're all covered.
pub fn Coverage.queue_count(self) -> Int? {
  if @is_complete() { none } else { @queues.count }
}

// Returns the queues that it doesn't cover, in rising order.
pub fn Coverage.missing_queues(self) -> List<Int> {
  claim every queue: Int {
    result.has(queue) == (0 <= queue < @queues.count and not @queues.present.has(queue))
  }

  var is_present = List.filled(@queues.count, false)
  for at, queue in @queues.present {
    invariant every q in 0..@queues.count { is_present[q] == @queues.present[..at].has(q) }

    is_present[queue] = true
  }

  List.filled_by(@queues.count, queue => queue).filter(queue => not is_present[queue])
}
