# lda
A lossy difference aggregator, as a Stet package. It measures a cable's packet loss and average delay without keeping a record of each packet.

A station at each end hashes packet ids into buckets that hold a count, a sum of timestamps and a check value. Where a bucket's count and check value agree at both ends, the difference of its sums is its packets' total delay. A bucket that loss has spoiled is set aside. Beside the full bank of buckets, sparser banks sample fewer packets, so some of their buckets survive heavy loss.

## Using it
Add it to your project with `stet add PATH_TO_THIS_FOLDER cable/lda`.

```stet
import cable/lda { Layout, Packet, Station, Summary }

fn main() {
  layout = Layout.new()  // Both ends need the same layout.

  var sender = Station.new(layout, interval: 1)
  sender.record(Packet { id: 1, time: 1000 })
  sender.record(Packet { id: 2, time: 1010 })
  sender.record(Packet { id: 3, time: 1020 })
  message = sender.summary().encode()  // Send these bytes to the other end.

  var receiver = Station.new(layout, interval: 1)
  receiver.record_all([Packet { id: 3, time: 1070 }, Packet { id: 1, time: 1075 }])

  report = lda.compare(Summary.decode(message), receiver.summary())
  Console.print("lost {report.lost()} of {report.sent}")
  if report.delay is some(delay) {
    Console.print("average delay {delay.average()}, from {delay.packets} packets")
  }
}
```
```text
lost 1 of 3
average delay 62.5, from 2 packets
```

| Call | What it does |
|-|-|
| `Layout.new(buckets, one_in, seed)` | Chooses the buckets in each bank (256), the banks' sampling rates (`[1, 8, 64, 512, 4096]`) and the hash's seed (5). The rates are rising powers of two, starting with the full bank's 1. |
| `Station.new(layout, interval)` | Starts one end's tables for one interval. They take 32 bytes a bucket, or 40 KiB by default. |
| `record(packet)`, `record_all(packets)` | Records one packet, or a batch more quickly. |
| `summary()` | Returns the banks, which `encode()` and `Summary.decode(bytes)` carry to the other end. |
| `compare(sent, received)` | Returns a report, or fails if the layouts or intervals differ. |

A report has `sent`, `received`, `lost()` and `loss_rate()`. Its `delay` has the exact `total` for the `packets` that support it, and their `average()`. That uses the densest usable bucket of each column, and is none if no bucket is usable. `banks` shows what each bank found alone, and `banks[0]` is the full one.

- **Times** can be in any unit, and delays come back in that unit. The clocks have to be synchronized, since any offset counts as delay. They mustn't wrap around, so extend a 32-bit hardware timestamp first.
- **Ids** have to be the same at both ends, and unique within an interval and its neighbors. Use a sequence number that runs on from one interval to the next, or a 64-bit hash of the bytes that the cable doesn't change, if those never repeat. If ids restart, a late packet can pass for the next interval's packet with the same id, and the delay is then wrong with no warning.
- **Intervals** have to cover the same packets at both ends, so end one by a marker or a sequence number and not by the clock. A packet in the wrong interval spoils buckets, and shifts the loss by one. The loss is sent minus received, so duplicates can hide it or make it negative.
- **The seed** can be any number, but avoid 0. Under it every bank samples the id 0, so under loss that one packet can skew the estimate. If the other end runs a version whose default seed is 0, pass the same seed at both ends, or `compare` refuses their summaries.
- **A bank works** until an interval loses about `buckets × one_in` packets, so the default layout suits up to about a million losses.
- **The checks catch accidents, not attacks.** Two different sets of ids can have the same count and 64-bit check value, though that's vanishingly rare by chance.

demo/main.stet measures simulated cables with losses from none to total. Build it with `stet build demo/main.stet -o tmp/demo`, and run `tmp/demo`.

bench/main.stet, which is built the same way, records one second of a full 100 Gb/s cable, or 149 million packets. On one core of an AMD EPYC, `record` took 3.5 ns a packet, and `record_all` took 2.0 ns (2.9 ns without AVX-512).

## What's proved
These hold for every layout and any packets. The laws are in proved.stet, in terms that rules.stet and placement.stet define.

**Recording**
- Every bucket of every bank has the count, time sum and check value of just the packets that belong in it, whatever mix of `record` and `record_all` recorded them.
- Recording never allocates, and can only panic by overflowing a bucket.
- `summary` never indexes outside its tables.

**Comparing**
- A bucket whose counts or check values disagree never contributes to a delay, whether a bank's or the combined one.
- When the packets that arrive are just those that were sent, the full bank and the combined delay are the exact total, in whatever order they arrived. That's also proved for a whole measurement, through `encode`, `decode` and `compare`.
- The combined delay counts each packet that's in a usable bucket exactly once, and no others. So the support is never more than was sent or received.
- If packets are only lost, no lost packet supports the estimate, and every bucket that has packets and lost none is usable.
- If a bucket's only fault is that one stray or duplicate took the place of one lost packet with a different id, its check values disagree.
- There's no estimate exactly when no bucket is usable, and each bank's counts of usable and spoiled buckets are right.
- `sent` and `received` are the numbers of packets recorded, and `lost()` is their difference, however many buckets are spoiled.
- `average()` is the total divided by the support, and `loss_rate()` is the loss divided by what was sent, both in floating point.
- `compare` refuses exactly the summaries whose layouts or intervals differ.

**Sending**
- A summary decodes as it was encoded.
- Input of any size is refused if its checksum is wrong, and changing any one byte of an encoded summary makes it wrong.
- A station never makes banks that contradict each other, in the sense given below.
- No input can make `decode` or `compare` panic or overflow, short of running out of memory.

## Where the proofs stop
- They use the package's own hash to say where a packet belongs. All that's proved of the hash is that different ids add different amounts to a check value.
- A bucket with two or more strays or duplicates in lost packets' places can agree by chance. That's likelier in a wide, sparse bank, whose buckets hold similar hashes. It's about once in 2^60 with the default layout, 2^48 with two million buckets, and 2^25 with 256 buckets that sample one in 2^32. Damage to several bytes can pass the checksum, about once in 2^32.
- They're about calls that return. A layout that's too large for memory isn't refused in advance, and ends the program, so check the size of one that comes from a peer.
- They take the times as given, so they can't tell whether the clocks were synchronized.

## What's checked at run time
- `decode` refuses a summary if its layout is invalid, its banks don't fit the layout, it has over 2^56 packets, or its banks contradict each other. That means that a bucket isn't the next bank's bucket plus some more packets, or has a time sum that its count can't reach, or is empty and has a check value. It doesn't look for ids that have the check values, so a well-made forgery passes.
- `summary` checks its sums, and its result's shape and number of packets. So it panics past 2^56 packets.

## What's only tested
- That the hash is SplitMix64's and spreads packets evenly, that the default seed doesn't favor a counter's first ids, and that estimates under loss are close to the truth.
- That the check value reveals several strays or duplicates in one bucket.
- That a summary that's cut short or has extra bytes is refused.
- That the encoding is the same as the first version's.
- That rounding keeps the sign of `average()` and `loss_rate()`.

The tests also compare recording and whole reports with a plain version that keeps every packet, and test/large.stet measures five million packets with up to two million columns.
