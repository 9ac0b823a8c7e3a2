# lda
This Stet package measures a cable's packet loss and average delay without keeping a record of each packet. It's a *lossy difference aggregator*. Each end of the cable keeps small tables of counts and timestamp sums, and comparing the two ends' tables gives the measurement.

## Making a measurement
A *station* at each end records the id and the time of every packet that passes during a numbered period, called an *interval*. Both stations need the same *layout*, which sets the shape of their tables. At the end of the interval, each station gives its tables as a *summary*. You encode one summary as bytes, send them to the other end, and compare the two summaries there to get a *report*.

Add the package to your project with `stet add PATH_TO_THIS_FOLDER cable/lda`. This program then measures a cable that loses one of three packets.

```stet
import cable/lda { Layout, Packet, Station, Summary }

fn main() {
  layout = Layout.new()  // Both ends need the same layout.

  var sender = Station.new(layout, interval: 1)
  sender.record(Packet { id: 1, time: 1000 })
  sender.record(Packet { id: 2, time: 1010 })
  sender.record(Packet { id: 3, time: 1020 })
  message = sender.summary().encode()  // Send these bytes to the other end.

  var receiver = Station.new(layout, interval: 1)
  receiver.record_all([Packet { id: 3, time: 1070 }, Packet { id: 1, time: 1075 }])

  report = lda.compare(Summary.decode(message), receiver.summary())
  Console.print("lost {report.lost()} of {report.sent}")
  if report.delay is some(delay) {
    Console.print("average delay {delay.average()}, from {delay.packets} packets")
  }
}
```
```text
lost 1 of 3
average delay 62.5, from 2 packets
```

`record` takes one packet, and `record_all` takes a batch more quickly. `summary()` lets the station go on recording the same interval. `close_interval()` returns the same summary, and starts the next interval with empty tables. In interval 2^64 - 1 it fails instead, and changes nothing.

A measurement relies on you for three things.

- **The clocks have to be synchronized,** since any offset counts as delay. Times can be in any unit, and delays come back in that unit. Times mustn't wrap around, so extend a 32-bit hardware timestamp first.
- **A packet needs the same id at both ends,** and no other packet can have that id in any of the intervals that a report covers, or in their neighbors. Use a sequence number that never restarts, or a 64-bit hash of the bytes that the cable doesn't change, if those never repeat. If ids restart, a late packet can pass for a newer one, and the delay is then wrong with no warning.
- **An interval has to have the same packets at both ends.** So don't end it by the clock. End it at a sequence number, or at a *marker*, which is a message that you send down the cable between two intervals.

## Reading a report
A station hashes each id to choose a *bucket*. A bucket holds a count of its packets, the sum of their times, and a *check value* that's made from their ids. It's *usable* if it has packets, and its count and check value agree at both ends. The difference between its two sums is then its packets' total delay. If its counts or check values disagree, the bucket is *spoiled*, and is set aside.

A row of buckets is a *bank*. The *full bank* records every packet. Sparser banks sample fewer packets, so some of their buckets survive heavy loss. A packet has the same position, or *column*, in each bank that samples it.

A report has these parts.

- `sent` and `received` count the packets. `lost()` is their difference, and `loss_rate()` is that as a fraction of what was sent.
- `delay` combines the densest usable bucket of each column, and is none if no bucket is usable. It has the exact `total` delay of the `packets` in those buckets, and their `average()`. Those packets are the estimate's *support*.
- `banks` shows what each bank found alone, and `banks[0]` is the full one.
- `min_strays` says how many *strays* arrived at least. A stray is a duplicate, or a packet that wasn't sent in this interval. Each of the full bank's buckets adds what it received beyond what was sent, or 1 if its counts agree but its check values don't.

A report can mislead you in these ways.

- **Under loss, rare spikes of delay make the estimate much rougher than its support suggests.** One trial gave 80,442 for a true 59,490, from 9,850 packets.
- **Strays and loss can hide each other.** Each stray spoils buckets and takes one from the loss, which can even be negative. A bucket that lost more packets than it gained shows no strays, so there may have been some even if `min_strays` is 0.
- **Strays can bias the delay.** A packet that arrives an interval late drops out of the average, which then reads too low. If as many come in as go out, the loss is 0, so look at `min_strays` too.
- **One bad timestamp can spoil an average** that has full support and no loss.

If you know the lowest and highest delay that the cable can have, call `compare_within(sent, received, lowest, highest)` to catch a bad timestamp. It gives `compare`'s report or refusal, with two more reasons to refuse. It fails with `bad_range` if `lowest` is above `highest`, and then with `implausible_delay` if any usable bucket of any bank has an average outside them. Both limits are allowed, and nothing is rounded. A small error or a steady clock offset can still pass.

## Choosing a layout
`Layout.new(buckets, one_in, seed)` has a default for each argument. It checks them in this order.

| Argument | Default | Meaning | Refusal |
|-|-|-|-|
| `buckets` | 256 | Each bank has this many buckets. | `bad_bucket_count` |
| `one_in` | `[1, 8, 64, 512, 4096]` | Each bank samples one in this many packets. The rates are rising powers of two, starting with the full bank's 1. | `bad_sampling_rates` |
| `seed` | 5 | This varies the hash, and can be any number but 0. | `bad_seed` |

- **Give each cable its own seed,** and use it at both ends. Comparing two cables' summaries by mistake is then refused.
- **A bank works until a measurement loses about `buckets × one_in` packets,** so the default layout suits up to about a million losses.
- **The tables take 32 bytes a bucket,** or 40 KiB by default. A layout that's too large for memory isn't refused, and ends the program, so check the size of one that comes from a peer.

## Several queues and intervals
A network card often spreads its packets over several *queues*, which are handled separately. Each end can have its own number of them, up to 4,096, and they're numbered from 0. Give each queue a station with `Station.for_queue(layout, queue, queue_count, interval)`, and combine each end's summaries with `merge` before you compare them. Ids have to be unique across all of the queues. `Station.new` makes an end's only queue.

```stet
import cable/lda { Layout, Packet, Station, Summary }

fn main() {
  layout = Layout.new()
  var senders = List.filled_by(2, queue => Station.for_queue(layout, queue, 2, interval: 7))
  senders[0].record_all([Packet { id: 1, time: 1000 }, Packet { id: 3, time: 1020 }])
  senders[1].record_all([Packet { id: 2, time: 1010 }, Packet { id: 4, time: 1030 }])

  var receivers = List.filled_by(3, queue => Station.for_queue(layout, queue, 3, interval: 7))
  receivers[0].record_all([Packet { id: 4, time: 1110 }, Packet { id: 1, time: 1050 }])
  receivers[2].record_all([Packet { id: 2, time: 1070 }, Packet { id: 3, time: 1090 }])

  message = close_all(edit senders).encode()
  report = lda.compare(Summary.decode(message), close_all(edit receivers))
  Console.print("lost {report.lost()} of {report.sent}")
  if report.delay is some(delay) {
    Console.print("average delay {delay.average()}, from {delay.packets} packets")
  }
}

// Every queue is needed, even one that had no packets.
fn close_all(edit stations: [Station]) -> Summary {
  var summaries = List<Summary>()
  for edit station in stations { summaries.push(station.close_interval()) }
  lda.merge(summaries)
}
```
```text
lost 0 of 4
average delay 65, from 4 packets
```

`merge` also joins consecutive intervals into a *run*. If both ends do that, a packet that crossed between those intervals is no longer a stray. A run's losses add up, so the layout has to suit the whole run.

A summary's `coverage` has its `first_interval` and `last_interval`, and the summary's own `interval` is the first. The summary is *complete* if it covers all of its end's queues, which `coverage.is_complete()` tells you. A complete one forgets its queue count. Otherwise, `queue_count()` and `missing_queues()` say what's still needed.

`compare` refuses two summaries if their layouts differ, their first or last intervals differ, the sender's is incomplete, or the receiver's is, in that order.

You can merge summaries in any order, including ones that were decoded or merged already. A merge fails with the first of these reasons that applies.

| Reason | When |
|-|-|
| `nothing_to_merge` | There are no summaries. |
| `different_layouts` | Their layouts differ. |
| `different_queue_counts` | Two incomplete summaries share an interval, but have different queue counts. |
| `overlap` | Two cover the same queue in the same interval, even if it was empty. A complete one covers every queue. |
| `gap` | The intervals aren't an unbroken run in which either every interval is complete, or all have the same queues of the same count. |
| `too_many_packets` | The result would have over 2^56 packets. |

- **An end's queue count is taken on trust.** If it has more queues than its stations were told, the others' packets read as loss.
- **So is the end that a summary came from.** `merge` accepts the sender's queue 0 of 2 with the receiver's queue 1 of 2, so keep the two ends' summaries apart.

## Lost markers
Have each marker carry the number of the interval that it begins, and give that number to `close_at_marker(marker)`. It returns one summary of the intervals from the station's to `marker - 1`, and starts the interval `marker` with empty tables. So after any number of lost markers, the next one puts the receiver back in step, and closing takes no more time or memory than usual. To get a report, merge the sender's intervals into the same run.

```stet
import cable/lda { Layout, Packet, Station }

fn main() {
  layout = Layout.new()
  var sender = Station.new(layout, interval: 7), receiver = Station.new(layout, interval: 7)

  sender.record(Packet { id: 1, time: 1000 })
  seventh = sender.close_at_marker(8)
  sender.record(Packet { id: 2, time: 2000 })
  eighth = sender.close_at_marker(9)

  receiver.record(Packet { id: 1, time: 1050 })
  // The marker 8 is lost here.
  receiver.record(Packet { id: 2, time: 2070 })
  run = receiver.close_at_marker(9)

  report = lda.compare(lda.merge([seventh, eighth]), run)
  Console.print("intervals {run.coverage.first_interval} to {run.coverage.last_interval}")
  Console.print("lost {report.lost()} of {report.sent}")
  if report.delay is some(delay) {
    Console.print("average delay {delay.average()}, from {delay.packets} packets")
  }
}
```
```text
intervals 7 to 8
lost 0 of 2
average delay 60, from 2 packets
```

- **A run can't be split,** so keep the sender's summaries until the receiver's run arrives.
- **If queues missed different markers,** merge from one marker that they all got to another. Many queues that each lose markers may have none in common, and there's then no report.
- **A repeated marker fails with `stale_marker`,** since it has the station's own interval. Nothing has changed, so catch that and go on recording.
- **A lower marker fails with `earlier_marker`,** and changes nothing either, since a station never goes back. The next section says what to do then.

## Joining a live cable, and recovering
Interval numbers are taken on trust, so check that a marker wasn't damaged, and follow these two rules. demo/live_cable.stet has a `Receiver` that follows them, which you can copy.

1. **Start a station only at a marker, with that marker's number.** One that starts partway through an interval reports the packets that it missed as lost.
2. **After an earlier marker, drop the station and its last summary, and start a new one at the next marker.** If you've already made a report from that summary, discard it. A station can't tell a late marker from being ahead of the sender, so a marker that was only late costs a good summary and a restart too.

The rules miss five rare faults, each of which can give a false loss with no warning. If you learn of one in some other way, discard the reports for those intervals, including the first one after the receiver is back in step.

- **A marker is just one too high.** The true marker with that number then looks like a repeat, so one report has an interval's packets too few, and the next has that many too many. A larger jump is missed in the same way if the markers that would have been earlier are lost.
- **Two markers in a row are wrong,** and the second is higher still. Only the second one's summary is dropped.
- **A marker is too low, but is accepted,** because it follows lost markers or it starts the station.
- **A late or repeated marker starts the station,** which then begins partway through an interval.
- **The sender begins counting again,** and the first of its markers to arrive isn't lower than the station's interval. Whenever it does begin again, drop its old summaries too, since their numbers will be reused.

## Older peers
The two ends can be upgraded separately. The bytes that this package's first version wrote decode as one complete interval, and a complete summary of one interval encodes to those same bytes. The first version refuses any other summary as `invalid_summary`.

An old peer's seed may be 0. Its summaries still decode, merge and compare, and `Station.new(summary.layout, interval)` starts a station that matches them. Give that peer another seed if you can. Under 0, every bank samples the id 0, so under loss that one packet can skew the estimate. A spoiled bucket can also pass for a usable one, since two copies of the id 15, for example, have the same check value as the ids 0 and 30.

## What's proved
The compiler proves these for every layout and any packets, in calls that return. The laws are in proved.stet and on the functions themselves, in terms that placement.stet, rules.stet, station_rules.stet and merge_rules.stet define.

**Recording and closing**
- Every bucket has the count, time sum and check value of just the packets that belong in it, whatever mix of `record` and `record_all` recorded them.
- Recording never allocates, and can only panic by overflowing a bucket. `summary` never indexes outside its tables.
- A station's summary has every packet that it recorded, and covers just its queue and intervals. Closing leaves the station empty in the new interval, with the same layout and queue, and a refusal changes nothing.
- Closing at a marker gives the same summary as closing each of those intervals in turn and merging the results.
- If both ends start in the same interval, each marker that arrives in order and undamaged puts the receiver in the sender's interval, however many were lost. Its summary has the sender's interval numbers since the previous marker that arrived.

**Merging**
- A merged summary's tables are exactly those of one station that recorded all the same packets, however the merging was ordered or grouped. A grouping that leaves a gap at some step is refused, though.
- A merged summary covers just what its parts covered, and `compare` only accepts it if they had every queue of every interval exactly once.
- `missing_queues()` has just the queues that aren't covered.

**Sending**
- A summary decodes as it was encoded. Neither a station nor a merge makes banks that `decode` would refuse as contradicting each other.
- An encoded summary ends with a checksum. Input is refused if that's wrong, and changing any one byte makes it wrong.
- A complete summary of one interval is written in the first version's format, and this version's copy of that format's reader refuses any other.

**Comparing**
- A spoiled bucket never contributes to a delay, whether the report's or a bank's.
- If the packets that arrive are just those that were sent, in any order, the report and its full bank have the exact total delay. That's also proved through `encode`, `decode` and `compare` together.
- The report's delay counts each packet that's in a usable bucket exactly once, and no others. So the support is never more than was sent or received.
- There's no estimate exactly when no bucket is usable, and each bank's counts of usable and spoiled buckets are right.
- `sent`, `received` and `lost()` are right, however many buckets are spoiled. `average()` and `loss_rate()` are the right divisions, in floating point.
- If packets are only lost, no lost packet supports the estimate, and every bucket that has packets and lost none is usable.
- A bucket is spoiled if its only fault is that one stray took the place of one lost packet with a different id. Under any seed that `Layout.new` accepts, the id 0 adds something to a check value.
- `min_strays` is what the full bank's buckets show, and is never more than the true number. If a report has no loss and no strays, none of those buckets is spoiled, and every packet supports the estimate.
- A range never changes a report. In a report that passed one, the exact average of every delay is in that range.

**Refusals**
- `Layout.new`, `close_interval`, `close_at_marker`, `merge`, `compare` and `compare_within` refuse exactly when one of their reasons applies, and give the first that does. `Station.for_queue` accepts exactly the queues from 0 to n - 1 of n, for n up to 4,096.
- No input can make `decode`, `merge`, `compare` or `compare_within` panic or overflow, short of running out of memory, and `merge` always ends.

## What's checked at run time
- `decode` refuses a summary if its coverage is impossible, its layout is invalid, its banks don't fit the layout, it has over 2^56 packets, or its banks contradict each other. They do that if a bucket isn't the next bank's bucket plus some more packets, has a time sum that its count can't reach, or is empty and has a check value.
- `summary` checks its sums, and its result's shape and number of packets. So it panics past 2^56 packets, and so does closing.

## What's only tested
The proofs use the package's own hash to say where a packet belongs. All that they show of that hash is that different ids add different amounts to a check value. The following are tested, but not proved.

- The hash is SplitMix64's and spreads packets evenly, the default seed doesn't favor a counter's first ids, and estimates of ordinary delays under loss are close to the truth.
- The check value reveals several strays in one bucket, and under generated seeds no two of a counter's first 64 ids can pass for two others.
- A summary that's cut short or has extra bytes is refused.
- This version's copy of the first format has the same bytes as the first version wrote.
- `queue_count()` is right, and `missing_queues()` is in rising order.
- Closing at a distant marker is quick, even from interval 0 to 2^64 - 1.
- The demo's `Receiver` reports no false loss when a marker is two or more too high and the next one arrives.
- Rounding keeps the sign of `average()` and `loss_rate()`.
- This page's examples print what it shows.

The tests also compare recording, reports and merged coverage with slow, plain versions. The scripts in test/ measure five million packets in two million columns, and merge up to 4,096 queues and up to 200,000 intervals.

## What can get past the checks
- **The checks catch accidents, not attacks.** `decode` doesn't look for ids that have the check values, so a well-made forgery passes. A seed can also be worked out to act like 0, and it isn't refused.
- **A bucket can agree by chance** if two or more strays took lost packets' places, and the delay is then wrong with no warning. Unless the seed acts like 0, that's about once in 2^60 with the default layout. It's likelier in a wide or sparse bank, at once in 2^48 with two million buckets, or 2^25 with 256 buckets that sample one in 2^32.
- **Damage to several bytes can pass the checksum,** about once in 2^32.

## The demo and the benchmark
demo/main.stet measures simulated cables with losses from none to total. Build it with `stet build demo/main.stet -o tmp/demo`, and run `tmp/demo`.

bench/main.stet, which is built the same way, records one second of a full 100 Gb/s cable, or 149 million packets. On one core of an AMD EPYC, `record` took 3.5 ns a packet, and `record_all` took 2.0 ns (2.9 ns without AVX-512). Merging 64 queues over 60 intervals took about 30 ms, and those 3,840 summaries took 150 MiB until then.
