// What a station keeps in place of the packets themselves.

import ./rules { is_part_of }

// `time_sum` is wide enough never to overflow. `check` is the wrapping sum of a hash of each
// packet's id. An xor would be blind to a packet that arrived twice.
pub data Bucket { count: Size = 0, time_sum: i128 = 0, check: u64 = 0 }

internal inline fn Bucket.add(edit self, time: Int, check: u64) {
  @count += 1
  @time_sum += time
  @check = @check +% check
}

// Adds all of another bucket's packets.
internal inline fn Bucket.absorb(edit self, other: Bucket) {
  @count += other.count
  @time_sum += other.time_sum
  @check = @check +% other.check
}

// Returns whether this bucket could hold all of another's packets. It then has the others too, if
// there are any, so what's left without that part has to be a possible bucket as well.
internal fn Bucket.could_include(self, part: Bucket) -> Bool {
  claim result == (is_part_of(Bucket {}, part) and is_part_of(part, self))

  if not (@is_possible() and part.is_possible() and part.count <= @count) { return false }
  rest = Bucket {
    count: @count - part.count,
    time_sum: @time_sum - part.time_sum,
    check: @check -% part.check,
  }

  rest.is_possible()
}

// Returns whether `count` times could add up to `time_sum`, and an empty bucket has no check value.
fn Bucket.is_possible(self) -> Bool {
  i128(@count) * Int.min_value() <= @time_sum <= i128(@count) * Int.max_value()
    and (@count > 0 or @check == 0)
}
