# Notes

## Rules that must always hold
1. A bucket whose counts or check values disagree never contributes to the delay.
2. With no loss, the full bank gives the exact total delay, even if packets are reordered.
3. An estimate is given exactly when some bucket is usable.
4. No packet supports the estimate twice, so the support is never more than was sent or received.
5. The loss is the number of packets sent minus the number received, however many buckets are spoiled.
6. The count of strays is never more than the true number, so it's 0 if packets were only lost or reordered.
7. A range of delays never changes a report. The comparison gives the same one as without it, or a refusal.
8. Tables that can't be compared, or that were damaged on their way, are refused and never turned into a measurement.
9. A merged summary's tables are exactly those of one station that recorded all the same packets, however the merging was ordered or grouped.
10. No queue's interval is ever counted twice, and no report is made while one is missing. So a missing queue never reads as loss.
11. Closing loses no packet, and carries none into the next interval. Closing at a marker gives exactly the summary of closing each of those intervals in turn and merging the results, so the next marker to arrive after lost ones puts the receiver back in step with the sender. A refusal to close changes nothing, and a station never goes back.
12. The first version's bytes decode as one complete interval, and a complete summary of one interval encodes to exactly those bytes. The first version refuses every other summary.

## Other rules
- A bank can have up to 2^32 - 1 buckets, and can sample as few as one packet in 2^32.
- A negative delay is reported as it is. It means that the clocks aren't synchronized, or that the two ends were swapped.
- `decode` refuses coverage whose last interval is before its first, or whose queue count isn't from 1 to 4,096. It also refuses an incomplete summary that has no queue or misses none, or whose queues are out of range, repeated or out of order.
- Interval numbers don't wrap around, so 2^64 - 1 and 0 aren't neighbors. A station in interval 2^64 - 1 refuses every marker.
