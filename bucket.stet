// What a station keeps in place of the packets themselves.

// `time_sum` is wide enough never to overflow. `check` is the wrapping sum of a hash of each
// packet's id. An xor would be blind to a packet that arrived twice.
pub data Bucket { count: Size = 0, time_sum: i128 = 0, check: u64 = 0 }

internal inline fn Bucket.add(edit self, time: Int, check: u64) {
  @count += 1
  @time_sum += time
  @check = @check +% check
}

// Adds all of another bucket's packets.
internal fn Bucket.absorb(edit self, other: Bucket) {
  @count += other.count
  @time_sum += other.time_sum
  @check = @check +% other.check
}

// Returns whether `count` times could add up to `time_sum`.
internal fn Bucket.has_possible_time_sum(self) -> Bool {
  i128(@count) * Int.min_value() <= @time_sum <= i128(@count) * Int.max_value()
}
