# Reviews

## 2027-01-09, at a947dff
**No bug found.** The gaps below are ones that README.md or NOTES.md names, but each gave a wrong report with no warning.

### For the owner to decide
1. **A receiver that gets ahead of the sender gives false losses, as well as refusing markers.** Both ends start in interval 7, with 1,000 packets an interval and none lost. The marker 8 arrives as 12, which is one flipped bit. The markers 9 to 12 are refused as stale, and the receiver goes on recording, as README.md advises for a stale marker. The run from 7 to 11 then reports 4,000 lost of 5,000, and interval 12 reports −4,000. Likewise, if the sender begins again from 0 while the receiver is in 7, interval 7 reports −7,000. The delays were right. A caller gets the same `stale_marker` here as for a harmless repeat. Should the two be told apart? This belongs with the open question in NOTES.md.
2. **A station that starts partway through an interval reads as loss.** That's what replacing one does, which is README.md's cure for 1. A new receiver that saw the last 400 of an interval's 1,000 packets reports 600 lost. Should its first summary be marked as partial?
3. **Under the seed 0, the check value is much weaker than the odds given for it.** For 1.6% of the ids x below a million, two copies of x have the same check value as the ids 0 and 2x. With `Layout.new(16, seed: 0)`, send the ids 0 to 30 at time 100 × id. Lose 0 and 30, deliver the rest 50 later, and deliver 15 twice more, 1,050 and 2,050 after it was sent. The report has an average of 146.8 from 31 packets. That bucket should be set aside, as it is under the seed 5, which gives 50 from 23. With 256 buckets, x = 15,413 does the same. It takes an unlikely set of faults, and five other seeds had no such collisions. The seed 0 was accepted knowing only that it can skew an estimate, and a peer with the old default needs it. Is it still acceptable?
4. **Mixing up the two ends gives a believable delay.** With a true delay of 50,000, merging the sender's queue 0 of 2 with the receiver's queue 1, and comparing that with the receiver, reports 25,000 and no loss. Comparing an end with itself reports 0. Should a summary say which end it's from?
5. **A queue that the stations weren't told about reads as loss.** A receiver with three queues, whose stations were told of two, reports 300 lost of 900 on a cable that lost none.

Ids that restart, forged summaries and a layout too large for memory behave as the owner has already decided.

### What was tried
Apart from the demo, the benchmark and the first version's reader, it all ran in callers outside the project, which added the package by `stet add`.
- README.md's three examples, the demo, the benchmark, and the ticket's two encodings. The first version's code read the single interval and refused the run.
- 3,000 random measurements against a separate model that keeps every packet, with no difference. They mixed queues, lost and stale markers, merges of merges, refused merges, encoding, loss, duplicates, reordering, and the extremes of ids, times, seeds and intervals.
- Summaries cut short at every byte, doubled or extended, lists that declare huge sizes, and 200,000 altered summaries with good checksums. None caused a panic, even when those that decoded were merged and compared.
- Estimates against a known delay, with up to 10 million packets, under random, burst, alternate and delay-dependent loss, and with ids in strides of up to 2^44. The loss was always exact, and each estimate was within 1.2%. Three trials that lost 90% or more had no estimate.
- The check values of every pair among 8,192 patterned ids, for six patterns. The seeds 1, 2, 5, 42 and 2^64 − 1 had no collision, nor did the seed 0 unless a pair had one id twice.
- Sizes and times. Merging 204,095 summaries of 4,096 queues took 2.2 s. Recording 20 million packets in 10 million columns, sending and comparing took 6.4 s. Closing took 2.5 µs, whether the marker was 1 or 2^47 ahead.
