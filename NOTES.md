# Notes

## Open questions about the spec
- **Should the few other seeds that act like 0 be refused too?** The hash mixes each id with the scrambled seed, so a seed that scrambles to a small number only reorders a counter's ids, and has the seed 0's weakness. Under the seed 10,839,530,715,563,148,754, two copies of the id 14 pass for the ids 1 and 31. Nobody would choose one by accident, and the ticket names only 0, so they're accepted.

## Rules that must always hold
1. A bucket whose counts or check values disagree never contributes to the delay.
2. With no loss, the full bank gives the exact total delay, even if packets are reordered.
3. If no bucket is usable, no estimate is given. If one is, an estimate is given.
4. No packet supports the estimate twice, so the support is never more than was sent or received.
5. The loss is the number of packets sent minus the number received, however many buckets are spoiled.
6. Tables that can't be compared, or that were damaged on their way, are refused and never turned into a measurement.
7. A merged summary's tables are exactly those of one station that recorded all the same packets, however the merging was ordered or grouped.
8. No queue's interval is ever counted twice, and no report is made while one is missing. So a missing queue never reads as loss.
9. Closing an interval loses no packet, and carries none into the next.
10. The first version's bytes decode as one complete interval, and a complete summary of one interval encodes to exactly those bytes. The first version refuses every other summary.
11. Closing with a marker's number gives exactly the summary of closing each of those intervals in turn and merging the results.
12. After lost markers, the next marker that arrives puts the receiver back in step with the sender.
13. The count of strays is never more than the true number, so it's 0 if packets were only lost or reordered.
14. A range of delays never changes a report. The comparison gives the same one as without it, or a refusal.
15. A refused marker changes nothing, and a station never goes back.

## Other rules
- A bucket that's empty at both ends agrees, but isn't usable, since it has no packet to measure.
- A negative delay is reported as it is. It means that the clocks aren't synchronized, or that the two ends were swapped.
- `decode` refuses banks that contradict each other. Each bucket has to be the next bank's bucket plus some more packets, and an empty bucket has no time sum or check value. It doesn't try to find ids that have the check values.
- `decode` refuses coverage whose last interval is before its first, or whose queue count isn't from 1 to 4,096. It also refuses an incomplete summary that has no queue or misses none, or whose queues are out of range, repeated or out of order.
- Interval numbers don't wrap around, so 2^64 - 1 and 0 aren't neighbors. A station in interval 2^64 - 1 refuses every marker.
- A marker can take a station to any later interval, and closing takes the same time and memory however far that is.

The owner has decided these:
- **The banks are combined by column.** They overlap, so adding them up would count some packets twice. Each column is taken from the densest bank whose bucket is usable there, and each bank is also reported alone.
- **The loss is sent minus received,** as in RTP, so duplicates and strays from another interval can make it negative.
- **Ids never restart.** A station can't enforce that, since a late packet looks just like one with the same id.
- **The seed 0 is refused only when a layout is made.** An old peer's summaries that have it still decode, merge and compare, and their layout can start a station.
- **A layout's size has no further limit.** It can have up to 2^32 - 1 buckets, and a station that doesn't fit in memory ends the program.
- **Summaries aren't authenticated.** The checksum catches accidents, and a well-made forgery passes.
