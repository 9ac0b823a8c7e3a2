// Records the packets that pass one end of the cable. This is the code that runs for every packet.
//
// A packet belongs to the full bank and perhaps to some sparser ones. Updating each of them would
// take a branch that can't be predicted, so a station only updates a cell for the sparsest. A
// bank's bucket is then the sum of its own cell and those of the sparser banks in its column, which
// `summary` works out once for the whole interval.

part proofs/station

import ./bucket { Bucket }
import ./coverage { Coverage, Queues, max_queues }
import ./layout { Layout, check_of, column_of, hash_of, sparsest_bank_is_last_to_sample }
import ./placement {
  bank_holds, column_for, hash_for, holds, is_sampled, packets_in, total_check, total_time,
}
import ./rules { are_nested, is_nested_at }
import ./station_rules { has_closed, has_same_layout_and_queue, is_summary_through }
import ./summary { Summary }

// How many packets `record_all` hashes side by side.
const block_size = 64

// The id has to be the same at both ends of the cable, and unique within its interval and the
// neighboring ones. The time may be in any unit and from any epoch, as long as both ends use the
// same ones.
pub data Packet { id: u64, time: Int }

pub type Station {
  pub readonly layout: Layout,
  pub readonly interval: u64,
  // It's number `queue`, counting from 0, of the `queue_count` stations at its end of the cable.
  pub readonly queue: Int,
  pub readonly queue_count: Int,
  key: u64,
  // Where a hash's row of cells starts, by the number of zero bits that the hash ends in.
  row_starts: [Size; 65],
  // A row for each bank, with a cell for each column.
  cells: List<Bucket>,
  // Every packet that it has recorded. This is only for claims, and is never stored.
  pub readonly recorded: ProofOnly<List<Packet>>,
}
  claim 0 <= @queue < @queue_count <= max_queues
  claim @key == @layout.key()
  claim every zeros in 0..65 {
    @row_starts[zeros] == @layout.sparsest_bank(zeros) * @layout.buckets
  }
  claim cells_hold(@cells, @layout, @recorded)
  claim every method { has_same_layout_and_queue(self, old self) }

// Returns an end's only station, with nothing recorded. `interval` numbers the period that it
// measures.
pub fn Station.new(take layout: Layout, interval: u64 = 0) -> Station {
  claim never panics
  claim result.layout == layout and result.interval == interval and result.recorded.is_empty()
  claim result.queue == 0 and result.queue_count == 1

  var row_starts: [Size; 65] = [0; 65]
  for zeros in 0..65 {
    row_starts[zeros] = layout.sparsest_bank(zeros) * layout.buckets
  }

  cells = List.filled(layout.bank_count() * layout.buckets, Bucket {})
  key = layout.key()
  Station {
    layout,
    interval,
    queue: 0,
    queue_count: 1,
    key,
    row_starts,
    cells,
    recorded: proof_only([]),
  }
}

pub type QueueError = bad_queue_count | bad_queue

QueueError is Shown {
  fn text(self) -> Text {
    match self {
      :bad_queue_count => "an end needs from 1 to {max_queues} queues"
      :bad_queue => "a queue's number must be from 0 to one less than the number of queues"
    }
  }
}

// Returns a station for one of an end's queues, with nothing recorded.
pub fn Station.for_queue(
  take layout: Layout,
  queue: Int,
  queue_count: Int,
  interval: u64 = 0,
) -> Station fails QueueError {
  claim never panics
  claim succeeds == (0 <= queue < queue_count <= 4096)
  claim if succeeds {
    result.layout == layout and result.interval == interval and result.recorded.is_empty()
  }

  claim if succeeds { result.queue == queue and result.queue_count == queue_count }

  if not (1 <= queue_count <= max_queues) { fail :bad_queue_count }
  if not (0 <= queue < queue_count) { fail :bad_queue }
  Station { ..Station.new(layout, interval), queue, queue_count }
}

pub fn Station.record(edit self, packet: Packet) {
  claim never allocates
  claim never panics except [Bucket.add]
  claim @recorded == old @recorded + [packet] and @interval == old @interval

  hash = hash_of(packet.id, @key)
  column = column_of(hash, u32(@layout.buckets))
  @cells[@row_starts[hash.trailing_zeros()] + column].add(packet.time, check_of(hash))
  proof cells_hold_one_more(old @cells, @cells, @layout, @recorded, packet)
  @recorded = proof_only(@recorded + [packet])
}

// Does what calling `record` for each packet does, but faster.
pub simd fn Station.record_all(edit self, packets: [Packet]) {
  claim never allocates
  claim never panics except [Bucket.add]
  claim @recorded == old @recorded + packets and @interval == old @interval

  key = @key
  buckets = u32(@layout.buckets)
  var hashes = [u64(0); block_size], checks = [u64(0); block_size], columns = [0; block_size]
  var at: Size = 0
  while at + block_size <= packets.size {
    invariant at <= packets.size and @recorded == old @recorded + packets[..at]

    block = packets[at..at + block_size]

    // The hashing has a loop of its own so that it can be vectorized. The updates can't be, since
    // two packets may share a cell.
    for k in 0..block_size {
      invariant every i in 0..k {
        hashes[i] == hash_for(@layout, block[i].id)
          and checks[i] == check_of(hashes[i])
          and columns[i] == column_for(@layout, block[i].id)
      }

      hash = hash_of(block[k].id, key)
      hashes[k] = hash
      checks[k] = check_of(hash)
      columns[k] = column_of(hash, buckets)
    }

    for k in 0..block_size {
      invariant @recorded == old @recorded + packets[..at + k]
      invariant cells_hold(@cells, @layout, @recorded)

      spec before = @cells
      @cells[@row_starts[hashes[k].trailing_zeros()] + columns[k]].add(block[k].time, checks[k])
      proof cells_hold_one_more(before, @cells, @layout, @recorded, block[k])
      @recorded = proof_only(@recorded + [block[k]])
    }

    at += block_size
  }

  for packet in packets[at..] { @record(packet) }
}

// Returns the banks as they are now. The station can go on recording.
pub fn Station.summary(self) -> Summary {
  claim never panics except [Bucket.absorb, Summary.new]
  claim is_summary_through(result, self, @interval)

  @summary_through(@interval)
}

// Returns the banks as a summary of the run from the station's interval to `last`.
fn Station.summary_through(self, last: u64) -> Summary {
  proved require @interval <= last
  claim never panics except [Bucket.absorb, Summary.new]
  claim is_summary_through(result, self, last)

  width = @layout.buckets
  var banks = List<List<Bucket>>(), running = List.filled(width, Bucket {})
  for bank in reverse 0..@layout.bank_count() {
    invariant bank_holds(running, @layout, bank, @recorded)
    invariant banks.size == @layout.bank_count() - bank
    invariant every i, done in banks {
      bank_holds(done, @layout, @layout.bank_count() - 1 - i, @recorded)
    }

    for column in 0..width {
      invariant running.size == width
      invariant every c in 0..column {
        holds(running[c], @layout, packets_in(@layout, bank, c, @recorded))
      }

      invariant every c in column..width {
        holds(running[c], @layout, packets_in(@layout, bank + 1, c, @recorded))
      }

      proof bucket_is_cell_and_sparser(@layout, bank, column, @recorded)
      running[column].absorb(@cells[bank * width + column])
    }

    banks.push(running)
  }

  banks.reverse()
  proof recorded_banks_are_nested(banks, @layout, @recorded)
  queues = Queues { count: @queue_count, present: [@queue] }
  Summary.new(@layout, Coverage.new(@interval, last, queues), banks)
}

pub type CloseError = last_interval

CloseError is Shown {
  fn text(self) -> Text { "there's no interval after {u64.max_value()}" }
}

// Returns the interval's summary, and goes on to the next interval with empty tables.
pub fn Station.close_interval(edit self) -> Summary fails CloseError {
  claim never panics except [Bucket.absorb, Summary.new]
  claim fails == (old @interval == u64.max_value())
  claim if fails { identical(self, old self) }
  claim if succeeds { has_closed(old self, self, result, old @interval + 1) }
  claim if succeeds { result == (old self).summary() }

  if @interval == u64.max_value() { fail :last_interval }
  @close_before(@interval + 1)
}

// A stale marker has the station's own interval, as when it's repeated. An earlier one has a lower
// number, so either it's late or the station is ahead of the sender.
pub type MarkerError = stale_marker | earlier_marker

MarkerError is Shown {
  fn text(self) -> Text {
    match self {
      :stale_marker => "the marker's number isn't after the station's interval"
      :earlier_marker => "the marker's number is before the station's interval"
    }
  }
}

// Returns one summary of the intervals from the station's to the one before `marker`, and goes on
// to the interval `marker` with empty tables. A refused marker changes nothing, since going back
// would cover an interval twice.
pub fn Station.close_at_marker(edit self, marker: u64) -> Summary fails MarkerError {
  claim never panics except [Bucket.absorb, Summary.new]
  claim if marker < old @interval {
    fails :earlier_marker
  } else if marker == old @interval {
    fails :stale_marker
  } else {
    succeeds
  }

  claim if fails { identical(self, old self) }
  claim if succeeds { has_closed(old self, self, result, marker) }

  if marker < @interval { fail :earlier_marker }
  if marker == @interval { fail :stale_marker }
  @close_before(marker)
}

fn Station.close_before(edit self, next: u64) -> Summary {
  proved require @interval < next

  closed = @summary_through(next - 1)
  @cells.fill(Bucket {})
  @recorded = proof_only([])
  @interval = next
  closed
}
