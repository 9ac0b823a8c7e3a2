# lda
A lossy difference aggregator, as a Stet package. It measures a cable's packet loss and average delay without keeping a record of each packet.

A station at each end hashes packet ids into buckets that hold a count, a sum of timestamps and a check value. Where a bucket's count and check value agree at both ends, the difference of its sums is its packets' total delay. A bucket that loss has spoiled is set aside. Beside the full bank of buckets, sparser banks sample fewer packets, so some of their buckets survive heavy loss.

## Using it
Add it to your project with `stet add PATH_TO_THIS_FOLDER cable/lda`.

```stet
import cable/lda { Layout, Packet, Station, Summary }

fn main() {
  layout = Layout.new()  // Both ends need the same layout.

  var sender = Station.new(layout, interval: 1)
  sender.record(Packet { id: 1, time: 1000 })
  sender.record(Packet { id: 2, time: 1010 })
  sender.record(Packet { id: 3, time: 1020 })
  message = sender.summary().encode()  // Send these bytes to the other end.

  var receiver = Station.new(layout, interval: 1)
  receiver.record_all([Packet { id: 3, time: 1070 }, Packet { id: 1, time: 1075 }])

  report = lda.compare(Summary.decode(message), receiver.summary())
  Console.print("lost {report.lost()} of {report.sent}")
  if report.delay is some(delay) {
    Console.print("average delay {delay.average()}, from {delay.packets} packets")
  }
}
```
```text
lost 1 of 3
average delay 62.5, from 2 packets
```

| Call | What it does |
|-|-|
| `Layout.new(buckets, one_in, seed)` | Chooses the buckets in each bank (256), the banks' sampling rates (`[1, 8, 64, 512, 4096]`) and the hash's seed (5). The rates are rising powers of two, starting with the full bank's 1. It fails with `bad_bucket_count`, `bad_sampling_rates`, or `bad_seed` for the seed 0, in that order. |
| `Station.new(layout, interval)` | Starts one end's tables for one interval. On a live cable, start it only at a marker. The tables take 32 bytes a bucket, or 40 KiB by default. |
| `Station.for_queue(layout, queue, queue_count, interval)` | Does the same for one of an end's 1 to 4,096 queues, which are numbered from 0. `Station.new` makes queue 0 of 1. |
| `record(packet)`, `record_all(packets)` | Records one packet, or a batch more quickly. |
| `summary()` | Returns the banks, which `encode()` and `Summary.decode(bytes)` carry to the other end. |
| `close_interval()` | Returns the summary, and goes on, empty, with the next interval. In interval 2^64 - 1 it fails, and changes nothing. |
| `close_at_marker(marker)` | Returns one summary of the intervals from the station's to `marker - 1`, and goes on, empty, with the interval `marker`. It fails with `stale_marker` if that's the station's own interval, or `earlier_marker` if it's lower, and then changes nothing. |
| `merge(summaries)` | Combines one end's summaries of different queues and intervals, in any order. |
| `compare(sent, received)` | Returns a report. It fails if the layouts differ, the first or last intervals differ, or the sender's or the receiver's summary is incomplete, in that order. |
| `compare_within(sent, received, lowest, highest)` | Returns the same report, if it fits the lowest and highest delay that the cable can have. After `compare`'s reasons, it fails with `bad_range` if `lowest` is above `highest`, and then with `implausible_delay` if any usable bucket of any bank has an average outside them. Both limits are allowed, and nothing is rounded. |

A report has `sent`, `received`, `lost()` and `loss_rate()`. Its `delay` has the exact `total` for the `packets` that support it, and their `average()`. That uses the densest usable bucket of each column, and is none if no bucket is usable. `banks` shows what each bank found alone, and `banks[0]` is the full one.

Its `min_strays` says how many *strays* arrived at least. Those are duplicates, and packets that weren't sent in this interval. Each of the full bank's buckets adds what it received beyond what was sent, or 1 if its counts agree but its check values don't.

- **Strays can bias the delay.** A packet that's slow enough to arrive an interval late drops out of the average, which then reads too low. If as many come in as go out, the loss is 0, so look at `min_strays` too.
- **Loss can hide strays.** A bucket that lost more packets than it gained shows none, so there may have been more than `min_strays`, even if it's 0.
- **Times** can be in any unit, and delays come back in that unit. The clocks have to be synchronized, since any offset counts as delay. They mustn't wrap around, so extend a 32-bit hardware timestamp first.
- **One bad timestamp** can spoil an average that has full support and no loss, so give `compare_within` a range if you know one. A small error, or a steady clock offset, can still pass, as long as each bucket's average stays in the range.
- **Ids** have to be the same at both ends, and unique within an interval and its neighbors. Use a sequence number that runs on from one interval to the next, or a 64-bit hash of the bytes that the cable doesn't change, if those never repeat. If ids restart, a late packet can pass for the next interval's packet with the same id, and the delay is then wrong with no warning.
- **Intervals** have to cover the same packets at both ends, so end one by a marker or a sequence number and not by the clock. If a marker can be lost, close with `close_at_marker`, as "Lost markers" shows. A packet in the wrong interval spoils buckets, and shifts the loss by one, unless both ends merge the two intervals. The loss is sent minus received, so duplicates can hide it or make it negative.
- **The seed** can be any number but 0, and has to be the same at both ends.
- **An old peer's seed may be 0.** Its summaries still decode, merge and compare, and `Station.new(summary.layout, interval)` starts a station that matches them. Give that peer another seed if you can. Under 0 every bank samples the id 0, so under loss that one packet can skew the estimate. The check value is also weaker against duplicates, so a spoiled bucket can pass, and the delay is then wrong with no warning.
- **A bank works** until an interval loses about `buckets × one_in` packets, so the default layout suits up to about a million losses.
- **The checks catch accidents, not attacks.** Two different sets of ids can have the same count and 64-bit check value, though that's vanishingly rare by chance.

demo/main.stet measures simulated cables with losses from none to total. Build it with `stet build demo/main.stet -o tmp/demo`, and run `tmp/demo`.

bench/main.stet, which is built the same way, records one second of a full 100 Gb/s cable, or 149 million packets. On one core of an AMD EPYC, `record` took 3.5 ns a packet, and `record_all` took 2.0 ns (2.9 ns without AVX-512). It also merges 64 queues over 60 intervals, which took about 30 ms. Those 3,840 summaries take 150 MiB until they're merged.

## Several queues and intervals
Give each queue a station, and merge each end's summaries before you compare them. The two ends may have different numbers of queues.

```stet
import cable/lda { Layout, Packet, Station, Summary }

fn main() {
  layout = Layout.new()
  var senders = List.filled_by(2, queue => Station.for_queue(layout, queue, 2, interval: 7))
  senders[0].record_all([Packet { id: 1, time: 1000 }, Packet { id: 3, time: 1020 }])
  senders[1].record_all([Packet { id: 2, time: 1010 }, Packet { id: 4, time: 1030 }])

  var receivers = List.filled_by(3, queue => Station.for_queue(layout, queue, 3, interval: 7))
  receivers[0].record_all([Packet { id: 4, time: 1110 }, Packet { id: 1, time: 1050 }])
  receivers[2].record_all([Packet { id: 2, time: 1070 }, Packet { id: 3, time: 1090 }])

  message = close_all(edit senders).encode()
  report = lda.compare(Summary.decode(message), close_all(edit receivers))
  Console.print("lost {report.lost()} of {report.sent}")
  if report.delay is some(delay) {
    Console.print("average delay {delay.average()}, from {delay.packets} packets")
  }
}

// Every queue is needed, even one that had no packets.
fn close_all(edit stations: [Station]) -> Summary {
  var summaries = List<Summary>()
  for edit station in stations { summaries.push(station.close_interval()) }
  lda.merge(summaries)
}
```
```text
lost 0 of 4
average delay 65, from 4 packets
```

A summary's `coverage` has its `first_interval` and `last_interval`, and `is_complete()` if it covers all of its end's queues. If it doesn't, `queue_count()` and `missing_queues()` say what's still needed. A complete one forgets its queue count. The summary's own `interval` is its first.

You can merge summaries that were decoded, or merged already. A merge fails with the first of these that applies:

| Reason | When |
|-|-|
| `nothing_to_merge` | There are no summaries. |
| `different_layouts` | Their layouts differ. |
| `different_queue_counts` | Two incomplete summaries share an interval, but have different queue counts. |
| `overlap` | Two cover the same queue in the same interval, even if it was empty. A complete one covers every queue. |
| `gap` | The intervals aren't an unbroken run in which either every interval is complete, or all have the same queues of the same count. |
| `too_many_packets` | The result would have over 2^56 packets. |

- **Ids** have to be unique across a merged run and its neighbors, and across all of its queues.
- **A run's losses add up,** and spoil more buckets than one interval's would. The layout has to suit the loss of the whole run.
- **Merging can't tell one end's summaries from the other's.** It accepts the sender's queue 0 of 2 with the receiver's queue 1 of 2, so keep the two ends' summaries apart.
- **The ends can be upgraded separately.** The first version's bytes decode as one complete interval, and a complete summary of one interval encodes to those same bytes. The first version refuses any other as `invalid_summary`.

## Lost markers
Have each marker carry the number of the interval that it begins, and give that number to `close_at_marker`. If markers were lost, the summary covers the whole run of intervals since the last one that arrived, and the receiver is back in step. To get a report, merge the sender's intervals into the same run.

```stet
import cable/lda { Layout, Packet, Station }

fn main() {
  layout = Layout.new()
  var sender = Station.new(layout, interval: 7), receiver = Station.new(layout, interval: 7)

  sender.record(Packet { id: 1, time: 1000 })
  seventh = sender.close_at_marker(8)
  sender.record(Packet { id: 2, time: 2000 })
  eighth = sender.close_at_marker(9)

  receiver.record(Packet { id: 1, time: 1050 })
  // The marker 8 is lost here.
  receiver.record(Packet { id: 2, time: 2070 })
  run = receiver.close_at_marker(9)

  report = lda.compare(lda.merge([seventh, eighth]), run)
  Console.print("intervals {run.coverage.first_interval} to {run.coverage.last_interval}")
  Console.print("lost {report.lost()} of {report.sent}")
  if report.delay is some(delay) {
    Console.print("average delay {delay.average()}, from {delay.packets} packets")
  }
}
```
```text
intervals 7 to 8
lost 0 of 2
average delay 60, from 2 packets
```

- **A run can't be split,** since it doesn't say which interval a packet was in. Keep the sender's summaries until the receiver's run arrives. If queues missed different markers, merge from one marker that they all got to another.
- **A run is like a merged one,** so its ids have to be unique throughout, its losses add up, and the first version refuses its bytes.
- **An outage can be any length.** Closing takes the same time and memory, however many markers were lost.
- **A repeated marker** has the station's own interval, and fails with `stale_marker`. Catch that and go on recording, since nothing has changed.
- **A lower marker** fails with `earlier_marker`, and a station never goes back. Follow the second rule below.
- **A marker's number is taken on trust,** so check that it wasn't damaged.

## Joining a live cable, and recovering
1. **Start a station only at a marker, with that marker's number.** One that starts partway through an interval reports the packets that it missed as lost, and the tables can't tell the difference.
2. **After an earlier marker, drop the station and its last summary, and start a new one at the next marker.** A station can't tell a late marker from being ahead of the sender, so do this for both. If you've already made a report from that summary, discard it.

demo/live_cable.stet has a `Receiver` that follows both rules, and that you can copy.

A marker that was only late costs a good summary and a restart. And the rules miss these faults, each of which can still give a false loss:
- **A marker that's just one too high.** The true marker with that number then looks like a repeat, so one report has an interval's packets too few, and the next has that many too many. A larger jump is missed in the same way if the markers that would have been earlier are lost.
- **Two wrong markers in a row,** if the second is higher still. Only the second one's summary is dropped.
- **A marker that's too low, but is accepted,** because it follows lost markers or it starts the station.
- **A late or repeated marker that starts the station,** which then begins partway through an interval.
- **A sender that begins counting again,** if the first of its markers to arrive isn't lower than the station's interval. Whenever it does begin again, drop its old summaries too, since their numbers will be reused.

## What's proved
These hold for every layout and any packets, within the limits under "Where the proofs stop". A bucket is *usable* if it has packets, and its count and check value agree at both ends. The *combined delay* is the report's `delay`, and its *support* is the number of packets behind it. The laws are in proved.stet and on the functions themselves, in terms that rules.stet, merge_rules.stet and placement.stet define.

**Recording**
- `Layout.new` refuses exactly an impossible bucket count, impossible rates and the seed 0, in that order. Under any seed that it accepts, the id 0 adds something to a check value.
- Every bucket of every bank has the count, time sum and check value of just the packets that belong in it, whatever mix of `record` and `record_all` recorded them.
- Recording never allocates, and can only panic by overflowing a bucket.
- `summary` never indexes outside its tables, and covers just its station's queue and interval.
- `Station.for_queue` accepts exactly the queues from 0 to n - 1 of n, for n up to 4,096.
- `close_interval` returns a summary of every packet that was recorded, and leaves the station with none, in the next interval, with the same layout and queue. It fails just in the largest interval, and then changes nothing.
- `close_at_marker` returns a summary of every packet that was recorded, which covers its queue from the station's interval to the one before the marker's. It leaves the station with none, in the marker's interval, with the same layout and queue. It fails just if the marker is the station's interval (`stale_marker`) or lower (`earlier_marker`), and then changes nothing.
- Closing at a marker gives the same summary as closing each of those intervals in turn and merging the results, however the packets were spread among them.
- Lost markers never leave the receiver behind. If both ends start in the same interval, each marker that arrives in order and undamaged is accepted, and puts the receiver in the sender's interval. Its summary has the interval numbers that the sender used since the previous marker that arrived.

**Merging**
- A merged summary's tables are exactly those of one station that recorded all the same packets, however the merging was ordered or grouped. Each step has to be accepted by itself, though, so a grouping that leaves a gap is refused.
- A merged summary covers just what the summaries covered, and no queue's interval is counted twice.
- A merge is refused exactly when one of the six reasons applies, and with the first that does. It always ends, and never panics or overflows, short of running out of memory.
- `compare` only accepts a merged summary if its parts had every queue of every interval exactly once.
- `missing_queues()` has just the queues that aren't covered.

**Comparing**
- A bucket whose counts or check values disagree never contributes to a delay, whether a bank's or the combined one.
- When the packets that arrive are just those that were sent, the full bank and the combined delay are the exact total, in whatever order they arrived. That's also proved for a whole measurement, through `encode`, `decode` and `compare`.
- The combined delay counts each packet that's in a usable bucket exactly once, and no others. So the support is never more than was sent or received.
- If packets are only lost, no lost packet supports the estimate, and every bucket that has packets and lost none is usable.
- If a bucket's only fault is that one stray or duplicate took the place of one lost packet with a different id, its check values disagree.
- `min_strays` is what the full bank's buckets show, and is never more than the true number. So it's 0 if packets were only lost or reordered.
- If a report has no loss and no strays, none of the full bank's buckets is spoiled, and every packet supports the estimate.
- There's no estimate exactly when no bucket is usable, and each bank's counts of usable and spoiled buckets are right.
- `sent` and `received` are the numbers of packets recorded, and `lost()` is their difference, however many buckets are spoiled.
- `average()` is the total divided by the support, and `loss_rate()` is the loss divided by what was sent, both in floating point.
- `compare` refuses exactly the summaries whose layouts, first intervals or last intervals differ, or that are incomplete, and gives the first reason that applies.
- `compare_within` gives `compare`'s refusal if there is one. Otherwise it refuses exactly a bad range, and then a usable bucket whose average is outside the range, or else gives `compare`'s report unchanged.
- In a report that passed a range, the exact average of the combined delay, and of each bank's, is in that range.

**Sending**
- A summary decodes as it was encoded, with its coverage.
- A complete summary of one interval is written in the first version's format, and this version's copy of that format's reader refuses any other.
- Input of any size is refused if its checksum is wrong, and changing any one byte of an encoded summary makes it wrong.
- Neither a station nor a merge ever makes banks that `decode` would refuse as contradicting each other.
- No input can make `decode`, `compare` or `compare_within` panic or overflow, short of running out of memory.

## Where the proofs stop
- The proofs use the package's own hash to say where a packet belongs. All that's proved of the hash is that different ids add different amounts to a check value.
- A bucket with two or more strays or duplicates in lost packets' places can agree by chance. It then counts as usable, and the delay is wrong with no warning. That's likelier in a wide, sparse bank, whose buckets hold similar hashes. It's about once in 2^60 with the default layout, 2^48 with two million buckets, and 2^25 with 256 buckets that sample one in 2^32. Those odds don't hold for the seed 0, under which, for example, two copies of the id 15 have the same check value as the ids 0 and 30. Nor do they hold for a seed that's been worked out to act like 0, which isn't refused.
- Damage to several bytes can pass the checksum, about once in 2^32.
- The proofs are about calls that return. A layout that's too large for memory isn't refused in advance, and ends the program, so check the size of one that comes from a peer.
- They take the times as given, so they can't tell whether the clocks were synchronized.
- They take each station's queue and queue count as given. If an end has more queues than its stations were told, the others' packets read as loss. Nor can they tell which end a summary came from.
- They take interval numbers as given, and don't show that both ends recorded the same packets under them. A damaged marker, a sender that begins counting again, or a station that starts partway through an interval can give a report with a false loss, and no warning. The rules under "Joining a live cable, and recovering" avoid most of those, and that section lists what they miss. If you learn of one in some other way, discard the reports for those intervals, including the first one after the receiver is back in step.

## What's checked at run time
- `decode` refuses a summary if its coverage is impossible, its layout is invalid, its banks don't fit the layout, it has over 2^56 packets, or its banks contradict each other. That means that a bucket isn't the next bank's bucket plus some more packets, or has a time sum that its count can't reach, or is empty and has a check value. It doesn't look for ids that have the check values, so a well-made forgery passes.
- `summary` checks its sums, and its result's shape and number of packets. So it panics past 2^56 packets, and so do `close_interval` and `close_at_marker`.

## What's only tested
- That the hash is SplitMix64's and spreads packets evenly, that the default seed doesn't favor a counter's first ids, and that estimates under loss are close to the truth.
- That the check value reveals several strays or duplicates in one bucket, and that under generated seeds no two of a counter's first 64 ids can pass for two others.
- That a summary that's cut short or has extra bytes is refused.
- That this version's copy of the first format has the same bytes as the first version wrote.
- What `queue_count()` returns, and that `missing_queues()` is in rising order.
- That closing at a distant marker is quick, by a jump from interval 0 to 2^64 - 1.
- That a receiver that starts at a marker, and starts again after an earlier one, reports no false loss when a marker is two or more too high and the next one arrives.
- That this page's examples print what it shows.
- That rounding keeps the sign of `average()` and `loss_rate()`.

The tests also compare recording and whole reports with a plain version that keeps every packet, and merged coverage with one that looks at every interval. test/large.stet measures five million packets with up to two million columns, and test/large_merge.stet merges up to 4,096 queues and up to 200,000 intervals, with and without lost markers.
