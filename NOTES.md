# Notes

## Open questions about the spec
- **How are the banks combined?** The spec asks for one estimate from several banks. They overlap, so adding them up would count some packets twice. We take each column from the densest bank whose bucket is usable there, and also report each bank alone.
- **What is the loss if packets are duplicated, or stray in from another interval?** Counts can't tell those from packets that weren't lost. We report sent minus received, as RTP does, so the loss can be negative.
- **May ids restart in each interval?** We say no, but can't enforce it. A late packet that takes the place of one with the same id looks just like it, so its bucket agrees and the delay is wrong. Allowing restarts would need each packet to carry its interval's number.
- **Should the seed 0 be refused?** Under it every bank samples the id 0, which can skew an estimate under loss. We default to 5, and still accept 0 so that stations that already use it can be compared. Mending the hash would help every caller, but would need a new encoding, and both ends would have to be upgraded together.
- **Should a layout's size be limited?** The spec gives no limit, so we accept up to 2^32 - 1 buckets, and a station that doesn't fit in memory ends the program. `Layout.new` could take a limit in bytes and refuse it instead.

## Rules that must always hold
1. A bucket whose counts or check values disagree never contributes to the delay.
2. With no loss, the full bank gives the exact total delay, even if packets are reordered.
3. If no bucket is usable, no estimate is given. If one is, an estimate is given.
4. No packet supports the estimate twice, so the support is never more than was sent or received.
5. The loss is the number of packets sent minus the number received, however many buckets are spoiled.
6. Tables that can't be compared, or that were damaged on their way, are refused and never turned into a measurement.

## Other rules
- A bucket that's empty at both ends agrees, but isn't usable, since it has no packet to measure.
- A negative delay is reported as it is. It means that the clocks aren't synchronized, or that the two ends were swapped.
- `decode` refuses banks that contradict each other. Each bucket has to be the next bank's bucket plus some more packets, and an empty bucket has no time sum or check value. It doesn't try to find ids that have the check values.
