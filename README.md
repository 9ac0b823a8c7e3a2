# lda
A lossy difference aggregator, as a Stet package. It measures a cable's packet loss and average delay without keeping a record of each packet.

A station at each end hashes packet ids into buckets that hold a count, a sum of timestamps and a check value. Where a bucket's count and check value agree at both ends, the difference of its sums is its packets' total delay. A bucket that loss has spoiled is set aside. Beside the full bank of buckets, sparser banks sample fewer packets, so some of their buckets survive heavy loss.

## Using it
Add it to your project with `stet add PATH_TO_THIS_FOLDER cable/lda`.

```stet
import cable/lda { Layout, Packet, Station, Summary }

fn main() {
  layout = Layout.new()  // Both ends need the same layout.

  var sender = Station.new(layout, interval: 1)
  sender.record(Packet { id: 1, time: 1000 })
  sender.record(Packet { id: 2, time: 1010 })
  sender.record(Packet { id: 3, time: 1020 })
  message = sender.summary().encode()  // Send these bytes to the other end.

  var receiver = Station.new(layout, interval: 1)
  receiver.record_all([Packet { id: 3, time: 1070 }, Packet { id: 1, time: 1075 }])

  report = lda.compare(Summary.decode(message), receiver.summary())
  Console.print("lost {report.lost()} of {report.sent}")
  if report.delay is some(delay) {
    Console.print("average delay {delay.average()}, from {delay.packets} packets")
  }
}
```
```text
lost 1 of 3
average delay 62.5, from 2 packets
```

| Call | What it does |
|-|-|
| `Layout.new(buckets, one_in, seed)` | Chooses the buckets in each bank (256), the banks' sampling rates (`[1, 8, 64, 512, 4096]`) and the hash's seed (0). The rates are rising powers of two, starting with the full bank's 1. |
| `Station.new(layout, interval)` | Starts one end's tables for one interval. They take 32 bytes a bucket, or 40 KiB by default. |
| `record(packet)`, `record_all(packets)` | Records one packet, or a batch more quickly. |
| `summary()` | Returns the banks, which `encode()` and `Summary.decode(bytes)` carry to the other end. |
| `compare(sent, received)` | Returns a report, or fails if the layouts or intervals differ. |

A report has `sent`, `received`, `lost()` and `loss_rate()`. Its `delay` has the exact `total` for the `packets` that support it, and their `average()`. That uses the densest usable bucket of each column, and is none if no bucket is usable. `banks` shows what each bank found alone, and `banks[0]` is the full one.

- **Times** can be in any unit, and delays come back in that unit. The clocks have to be synchronized, since any offset counts as delay.
- **Ids** have to be unique within an interval, and the same at both ends. Use a sequence number, or a 64-bit hash of the bytes that the cable doesn't change.
- **Intervals** have to cover the same packets at both ends, so end one by a marker or a sequence number and not by the clock. A packet in the wrong interval spoils buckets, and shifts the loss by one. The loss is sent minus received, so duplicates can hide it or make it negative.
- **A bank works** until an interval loses about `buckets × one_in` packets, so the default layout suits up to about a million losses.
- **The checks catch accidents, not attacks.** Two different sets of ids can have the same count and 64-bit check value, though that's vanishingly rare by chance.

demo/main.stet measures simulated cables with losses from none to total. Build it with `stet build demo/main.stet -o tmp/demo`, and run `tmp/demo`.

bench/main.stet, which is built the same way, records one second of a full 100 Gb/s cable, or 149 million packets. On one core of an AMD EPYC, `record` took 3.5 ns a packet, and `record_all` took 2.0 ns (2.9 ns without AVX-512).

## What's proved
- A bucket whose counts or check values disagree never contributes to a delay, whether a bank's or the combined one.
- When the packets that arrive are just those that were sent, the full bank and the combined delay are the exact total, in whatever order they arrived. This assumes that each station's full bank holds its packets' counts and sums, which is only tested.
- There's no estimate exactly when no bucket is usable.
- The support is never more than the count of packets sent, or of those received.
- `sent` and `received` are the full banks' counts, however many buckets are spoiled.
- `compare` refuses exactly the summaries whose layouts or intervals differ.
- A summary decodes as it was encoded. No input can make `decode` or `compare` panic or overflow, short of running out of memory.
- Recording never allocates.

## What's only tested
- Recording and `summary`, against a plain version that keeps every packet. Their indexes and sums are checked at run time, and a station panics past 2^56 packets.
- That no packet supports an estimate twice, and that the check value reveals strays and duplicates.
- That the hash spreads packets evenly, and that estimates under loss are close to the truth.
- That damaged summaries are refused.
- The counts of usable and spoiled buckets, `average` and `loss_rate`.
