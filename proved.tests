import ./model { SmallLayout }

// Each call checks the tested claim of `summarize`. The padding fills some of record_all's blocks.
test "a station's full bank holds what the laws assume" (
  small: SmallLayout,
  packets: List<Packet>,
  padding: u8,
) {
  all = packets + List.filled_by(padding, n => Packet { id: u64(n), time: -n })
  expect summarize(small.layout(), all).packets() == all.size
}
