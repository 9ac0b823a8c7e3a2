import random
import ./helpers { SmallLayout, covering, summary_of, with_coverage }
import ./model { plain_merge }
import ./station { Packet }

fn expect_plain_merge(parts: [Coverage]) {
  empty = summary_of(Layout.new(1, [1]))
  summaries = parts.map(part => with_coverage(empty, part))
  expected = plain_merge(parts) catch reason {
    expect merge(summaries) fails found and found == reason
    return
  }

  expect merge(summaries).coverage == expected
}

// Every coverage of up to three queues, within three intervals from `start` on.
fn small_coverages(start: u64) -> List<Coverage> {
  var all = List<Coverage>()
  for first in start..=start + 2 {
    for last in first..=start + 2 {
      all.push(covering(first, last))
      for queue in 0..2 { all.push(covering(first, last, [queue], 2)) }
      for queue in 0..3 {
        all.push(covering(first, last, [queue], 3))
        all.push(covering(first, last, [0, 1, 2].filter(other => other != queue), 3))
      }
    }
  }

  all
}

test "any three small parts merge as the rules say" {
  all = small_coverages(each(0, u64.max_value() - 2))
  for i, a in all {
    expect merge_coverage([a]) == a
    for j, b in all[..=i] {
      expect_plain_merge([a, b])
      expect_plain_merge([b, a])
      for c in all[..=j] { expect_plain_merge([b, c, a]) }
    }
  }
}

// Cuts some coverage into parts that merge back into it.
fn cut_up(whole: Coverage, edit rng: random.Rng) -> List<Coverage> {
  (first, last) = (whole.first_interval, whole.last_interval)
  Queues { count, present } = whole.queues
  if rng.chance(0.15) { return [whole] }
  if first < last and rng.chance(0.5) {
    middle = first + u64(rng.below(Int(last - first)))
    return cut_up(covering(first, middle, present, count), edit rng)
      + cut_up(covering(middle + 1, last, present, count), edit rng)
  }

  end_count = if whole.is_complete() { 2 + rng.below(3) } else { count }
  var queues = if whole.is_complete() {
    List.filled_by(end_count, queue => queue)
  } else {
    copy present
  }

  if queues.size == 1 { return [whole] }
  rng.shuffle(edit queues)
  cut = 1 + rng.below(queues.size - 1)
  cut_up(covering(first, last, queues[..cut].sorted(), end_count), edit rng)
    + cut_up(covering(first, last, queues[cut..].sorted(), end_count), edit rng)
}

// Random parts nearly always overlap, so this starts from ones that fit together.
test "many parts merge as the rules say, even with one missing or added" (seed: u16) {
  var rng = random.new(seed)
  whole = each(covering(0, 7), covering(1, 6, [0, 2, 3], 4))
  var parts = cut_up(whole, edit rng)
  rng.shuffle(edit parts)
  expect merge_coverage(parts) == whole

  candidates = small_coverages(u64(rng.below(9)))
  extra = candidates[rng.below(candidates.size)]
  expect_plain_merge(parts[1..])
  expect_plain_merge(parts + [extra])
  expect_plain_merge(parts[1..] + [extra])
}

test "the longest runs merge without visiting each interval" {
  top = u64.max_value()
  parts = [
    covering(0, top, [1], 2),
    covering(1 << 63, top, [0], 2),
    covering(0, (1 << 63) - 1, [0], 2),
  ]
  expect merge_coverage(parts) == covering(0, top)
  expect merge_coverage(parts[..2]) fails :gap
  expect merge_coverage([covering(0, top), covering(top, top)]) fails :overlap
}

// Merges runs of neighbors where that's allowed, some by way of their bytes, until one is left.
fn merge_in_groups(take summaries: List<Summary>, edit rng: random.Rng) -> Summary {
  for _ in 0..3 * summaries.size {
    from = rng.below(summaries.size)
    to = from + 1 + rng.below(min(summaries.size - from, 4))
    group = merge(summaries[from..to]) catch :gap { continue }
    summaries.remove_range(from, to)
    summaries.insert(from, if rng.chance(0.5) { group } else { Summary.decode(group.encode()) })
  }

  rng.shuffle(edit summaries)
  merge(summaries)
}

test "merged tables are one station's, in any order or grouping" (
  small: SmallLayout,
  packets: List<Packet>,
  seed: u16,
) {
  var rng = random.new(seed)
  layout = small.layout()
  whole = each(covering(0, 3), covering(1, 3, [0, 2, 3], 4))
  parts = cut_up(whole, edit rng)
  var shares = List.filled(parts.size, List<Packet>())
  for packet in packets { shares[rng.below(parts.size)].push(packet) }

  summaries =
    List.filled_by(parts.size, i => with_coverage(summary_of(layout, shares[i]), parts[i]))
  expected = with_coverage(summary_of(layout, packets), whole)
  expect merge(summaries) == expected and merge([expected]) == expected
  expect merge_in_groups(summaries, edit rng) == expected
}

fn decoded_with(interval: u64, count: Size, time: Int = 0) -> Summary {
  banks: List<List<Bucket>> = [[Bucket { count, time_sum: i128(count) * time }]]
  Summary.decode(Summary.new(Layout.new(1, [1]), covering(interval, interval), banks).encode())
}

test "a merge can have 2^56 packets of any times, but no more" {
  time = each(Int.min_value(), Int.max_value())
  fullest = merge([decoded_with(7, (1 << 56) - 1, time), decoded_with(8, 1, time)])
  expect fullest.packets() == 1 << 56 and fullest.banks[0][0].time_sum == i128(time) * (1 << 56)
  expect merge([decoded_with(7, 1 << 56), decoded_with(8, 1)]) fails :too_many_packets

  // These add up to more than 64 bits can count.
  expect merge(List.filled_by(256, n => decoded_with(u64(n), 1 << 56))) fails :too_many_packets
}

test "too many packets is the last reason" {
  expect merge([decoded_with(7, 1 << 56), decoded_with(9, 1)]) fails :gap
  expect merge([decoded_with(7, 1 << 56), decoded_with(7, 1)]) fails :overlap
}
