// Which packets belong in which bucket, and what it means for a bucket to hold them. These are
// terms for claims. They share only the hash functions with the code that they judge.

import ./bucket { Bucket }
import ./layout { Layout, check_of, hash_of }
import ./station { Packet }
import ./summary { Summary }

pub spec fn hash_for(layout: Layout, id: u64) -> u64 { hash_of(id, layout.key()) }

// The columns divide the range of the hash's high half evenly.
pub spec fn column_for(layout: Layout, id: u64) -> Int {
  claim 0 <= result < layout.buckets

  Int(hash_for(layout, id)) / (1 << 32) * layout.buckets / (1 << 32)
}

pub spec fn is_sampled(layout: Layout, bank: Int, id: u64) -> Bool {
  0 <= bank < layout.one_in.size and Int(hash_for(layout, id)) % layout.one_in[bank] == 0
}

pub spec fn belongs_in(layout: Layout, bank: Int, column: Int, id: u64) -> Bool {
  is_sampled(layout, bank, id) and column_for(layout, id) == column
}

pub spec fn packets_in(layout: Layout, bank: Int, column: Int, packets: [Packet]) -> [Packet] {
  packets.filter(packet => belongs_in(layout, bank, column, packet.id))
}

pub spec fn total_time(packets: [Packet]) -> Int { packets.sum(packet => packet.time) }

pub spec fn total_check(layout: Layout, packets: [Packet]) -> Int {
  packets.sum(packet => Int(check_of(hash_for(layout, packet.id))))
}

// The bucket has the count, the time sum and the check value of just these packets.
pub spec fn holds(bucket: Bucket, layout: Layout, packets: [Packet]) -> Bool {
  bucket.count == packets.size
    and bucket.time_sum == total_time(packets)
    and bucket.check == total_check(layout, packets) % (1 << 64)
}

pub spec fn bank_holds(buckets: [Bucket], layout: Layout, bank: Int, packets: [Packet]) -> Bool {
  buckets.size == layout.buckets and every column, bucket in buckets {
    holds(bucket, layout, packets_in(layout, bank, column, packets))
  }
}

// Every bucket of every bank holds just the packets that belong in it.
pub spec fn summarizes(summary: Summary, packets: [Packet]) -> Bool {
  every bank, buckets in summary.banks { bank_holds(buckets, summary.layout, bank, packets) }
}
