import random
import ./model { covering, plain_merge }

fn expect_plain_merge(parts: [Coverage]) {
  expected = plain_merge(parts) catch reason {
    expect merge_coverage(parts) fails found and found == reason
    return
  }

  expect merge_coverage(parts) == expected
}

// Every coverage of up to three queues, within three intervals from `start` on.
fn small_coverages(start: u64) -> List<Coverage> {
  var all = List<Coverage>()
  for first in start..=start + 2 {
    for last in first..=start + 2 {
      all.push(covering(first, last))
      for queue in 0..2 { all.push(covering(first, last, [queue], 2)) }
      for queue in 0..3 {
        all.push(covering(first, last, [queue], 3))
        all.push(covering(first, last, [0, 1, 2].filter(other => other != queue), 3))
      }
    }
  }

  all
}

test "any three small parts merge as the rules say" {
  all = small_coverages(each(0, u64.max_value() - 2))
  for i, a in all {
    expect merge_coverage([a]) == a
    for j, b in all[..=i] {
      expect_plain_merge([a, b])
      expect_plain_merge([b, a])
      for c in all[..=j] { expect_plain_merge([b, c, a]) }
    }
  }
}

// Cuts some coverage into parts that merge back into it.
fn cut_up(whole: Coverage, edit rng: random.Rng) -> List<Coverage> {
  (first, last) = (whole.first_interval, whole.last_interval)
  Queues { count, present } = whole.queues
  if rng.chance(0.15) { return [whole] }
  if first < last and rng.chance(0.5) {
    middle = first + u64(rng.below(Int(last - first)))
    return cut_up(covering(first, middle, present, count), edit rng)
      + cut_up(covering(middle + 1, last, present, count), edit rng)
  }

  end_count = if count == 1 { 2 + rng.below(3) } else { count }
  var queues = if count == 1 { List.filled_by(end_count, queue => queue) } else { copy present }
  if queues.size == 1 { return [whole] }
  rng.shuffle(edit queues)
  cut = 1 + rng.below(queues.size - 1)
  cut_up(covering(first, last, queues[..cut].sorted(), end_count), edit rng)
    + cut_up(covering(first, last, queues[cut..].sorted(), end_count), edit rng)
}

// Random parts nearly always overlap, so this starts from ones that fit together.
test "many parts merge as the rules say, even with one missing or added" (seed: u16) {
  var rng = random.new(seed)
  whole = each(covering(0, 7), covering(1, 6, [0, 2, 3], 4))
  var parts = cut_up(whole, edit rng)
  rng.shuffle(edit parts)
  expect merge_coverage(parts) == whole

  strays = small_coverages(u64(rng.below(9)))
  stray = strays[rng.below(strays.size)]
  expect_plain_merge(parts[1..])
  expect_plain_merge(parts + [stray])
  expect_plain_merge(parts[1..] + [stray])
}

test "the longest runs merge without visiting each interval" {
  top = u64.max_value()
  parts = [
    covering(0, top, [1], 2),
    covering(1 << 63, top, [0], 2),
    covering(0, (1 << 63) - 1, [0], 2),
  ]
  expect merge_coverage(parts) == covering(0, top)
  expect merge_coverage(parts[..2]) fails :gap
  expect merge_coverage([covering(0, top), covering(top, top)]) fails :overlap
}
