// What a station's cells hold, and why its summary follows from that.

part of station

// A packet's cell is in the row of the sparsest bank that samples it.
spec fn row_for(layout: Layout, id: u64) -> Int {
  claim 0 <= result < layout.one_in.size

  layout.sparsest_bank(hash_for(layout, id).trailing_zeros())
}

spec fn cell_for(layout: Layout, id: u64) -> Int {
  claim 0 <= result < layout.one_in.size * layout.buckets

  row_for(layout, id) * layout.buckets + column_for(layout, id)
}

spec fn packets_at(layout: Layout, cell: Int, packets: [Packet]) -> [Packet] {
  packets.filter(packet => cell_for(layout, packet.id) == cell)
}

spec fn cells_hold(cells: [Bucket], layout: Layout, packets: [Packet]) -> Bool {
  cells.size == layout.one_in.size * layout.buckets
    and every at, cell in cells { holds(cell, layout, packets_at(layout, at, packets)) }
}

// `after` is `before` with the packet added to its own cell.
spec fn adds_packet(before: [Bucket], after: [Bucket], layout: Layout, packet: Packet) -> Bool {
  at = cell_for(layout, packet.id)
  at < before.size
    and after.size == before.size
    and (every other in 0..before.size { other == at or after[other] == before[other] })
    and after[at].count == before[at].count + 1
    and after[at].time_sum == before[at].time_sum + packet.time
    and after[at].check == before[at].check +% check_of(hash_for(layout, packet.id))
}

proof fn cells_hold_one_more(
  before: [Bucket],
  after: [Bucket],
  layout: Layout,
  packets: [Packet],
  packet: Packet,
) {
  require cells_hold(before, layout, packets), adds_packet(before, after, layout, packet)
  claim cells_hold(after, layout, packets + [packet])
}

// A bucket's packets are those of its own cell, and those of the next bank's bucket.
proof fn bucket_is_cell_and_sparser(layout: Layout, bank: Int, column: Int, packets: [Packet]) {
  require 0 <= bank < layout.one_in.size, 0 <= column < layout.buckets

  spec whole = packets_in(layout, bank, column, packets)
  spec own = packets_at(layout, bank * layout.buckets + column, packets)
  spec sparser = packets_in(layout, bank + 1, column, packets)
  claim whole.size == own.size + sparser.size
  claim total_time(whole) == total_time(own) + total_time(sparser)
  claim total_check(layout, whole) == total_check(layout, own) + total_check(layout, sparser)

  if packets.last() is some(last) {
    bucket_is_cell_and_sparser(layout, bank, column, packets[..packets.size - 1])
    sampled_up_to_its_row(layout, bank, last.id)
    sampled_up_to_its_row(layout, bank + 1, last.id)
    prove (cell_for(layout, last.id) == bank * layout.buckets + column)
      == (row_for(layout, last.id) == bank and column_for(layout, last.id) == column)
  }
}

proof fn sampled_up_to_its_row(layout: Layout, bank: Int, id: u64) {
  require bank >= 0
  claim is_sampled(layout, bank, id) == (bank <= row_for(layout, id))

  if bank < layout.one_in.size {
    sparsest_bank_is_last_to_sample(layout, hash_for(layout, id), bank)
  }
}

// Each bank's sample is part of every denser bank's.
internal proof fn samples_are_nested(layout: Layout, bank: Int, id: u64) {
  require bank >= 0
  claim every sparser in bank..layout.one_in.size {
    if is_sampled(layout, sparser, id) { is_sampled(layout, bank, id) }
  }

  sampled_up_to_its_row(layout, bank, id)
  prove every sparser in bank..layout.one_in.size {
    is_sampled(layout, sparser, id) == (sparser <= row_for(layout, id))
  }
}

// A station never makes banks that `decode` would refuse.
proof fn recorded_banks_are_nested(banks: [List<Bucket>], layout: Layout, packets: [Packet]) {
  require banks.size == layout.one_in.size
  require every bank, buckets in banks { bank_holds(buckets, layout, bank, packets) }
  claim are_nested(banks)

  prove every bank in 0..banks.size {
    every column in 0..layout.buckets { is_nested_at(banks, bank, column) }
  } by {
    spec own = packets_at(layout, bank * layout.buckets + column, packets)
    bucket_is_cell_and_sparser(layout, bank, column, packets)
    times_are_bounded(own)
  }
}

proof fn times_are_bounded(packets: [Packet]) {
  claim -packets.size * (1 << 63) <= total_time(packets) <= packets.size * ((1 << 63) - 1)
}
