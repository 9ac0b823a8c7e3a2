# Reviews

## 2027-01-09, at a947dff
**No bug found.** The gaps below are ones that README.md or NOTES.md names, but each gave a wrong report with no warning.

### For the owner to decide
1. **A receiver that gets ahead of the sender gives false losses, as well as refusing markers.** Both ends start in interval 7, with 1,000 packets an interval and none lost. The marker 8 arrives as 12, which is one flipped bit. The markers 9 to 12 are refused as stale, and the receiver goes on recording, as README.md advises for a stale marker. The run from 7 to 11 then reports 4,000 lost of 5,000, and interval 12 reports −4,000. Likewise, if the sender begins again from 0 while the receiver is in 7, interval 7 reports −7,000. The delays were right. A caller gets the same `stale_marker` here as for a harmless repeat. Should the two be told apart? This belongs with the open question in NOTES.md.
2. **A station that starts partway through an interval reads as loss.** That's what replacing one does, which is README.md's cure for 1. A new receiver that saw the last 400 of an interval's 1,000 packets reports 600 lost. Should its first summary be marked as partial?
3. **Under the seed 0, the check value is much weaker than the odds given for it.** For 1.6% of the ids x below a million, two copies of x have the same check value as the ids 0 and 2x. With `Layout.new(16, seed: 0)`, send the ids 0 to 30 at time 100 × id. Lose 0 and 30, deliver the rest 50 later, and deliver 15 twice more, 1,050 and 2,050 after it was sent. The report has an average of 146.8 from 31 packets. That bucket should be set aside, as it is under the seed 5, which gives 50 from 23. With 256 buckets, x = 15,413 does the same. It takes an unlikely set of faults, and five other seeds had no such collisions. The seed 0 was accepted knowing only that it can skew an estimate, and a peer with the old default needs it. Is it still acceptable?
4. **Mixing up the two ends gives a believable delay.** With a true delay of 50,000, merging the sender's queue 0 of 2 with the receiver's queue 1, and comparing that with the receiver, reports 25,000 and no loss. Comparing an end with itself reports 0. Should a summary say which end it's from?
5. **A queue that the stations weren't told about reads as loss.** A receiver with three queues, whose stations were told of two, reports 300 lost of 900 on a cable that lost none.

Ids that restart, forged summaries and a layout too large for memory behave as the owner has already decided.

### What was tried
Apart from the demo, the benchmark and the first version's reader, it all ran in callers outside the project, which added the package by `stet add`.
- README.md's three examples, the demo, the benchmark, and the ticket's two encodings. The first version's code read the single interval and refused the run.
- 3,000 random measurements against a separate model that keeps every packet, with no difference. They mixed queues, lost and stale markers, merges of merges, refused merges, encoding, loss, duplicates, reordering, and the extremes of ids, times, seeds and intervals.
- Summaries cut short at every byte, doubled or extended, lists that declare huge sizes, and 200,000 altered summaries with good checksums. None caused a panic, even when those that decoded were merged and compared.
- Estimates against a known delay, with up to 10 million packets, under random, burst, alternate and delay-dependent loss, and with ids in strides of up to 2^44. The loss was always exact, and each estimate was within 1.2%. Three trials that lost 90% or more had no estimate.
- The check values of every pair among 8,192 patterned ids, for six patterns. The seeds 1, 2, 5, 42 and 2^64 − 1 had no collision, nor did the seed 0 unless a pair had one id twice.
- Sizes and times. Merging 204,095 summaries of 4,096 queues took 2.2 s. Recording 20 million packets in 10 million columns, sending and comparing took 6.4 s. Closing took 2.5 µs, whether the marker was 1 or 2^47 ahead.

## 2027-01-09, second review, at 6abd3e9
**No bug found.** This one looked where the first didn't. That review's five questions are still open, so these go on from 6. None breaks a rule of SPEC.md, README.md or NOTES.md.

### For the owner to decide
6. **Slow packets that a marker overtakes drop out of the average, and the loss reads 0.** Send a packet every 100, in intervals of 10,000,000, and lose none. Markers and most packets take 50,000, and every hundredth packet takes 10,050,000, as it might in a low-priority queue. The true average is 150,000. Interval 5 reports no loss, and 50,000 from 5,634 packets, since as many strays come in as go out. If the slow packets take 5,050,000, it reports 72,029 for a true 100,000. The only signs are the spoiled buckets and the low support. README.md says that strays spoil buckets and shift the loss, but not that they bias the delay. Its cure of merging two intervals gave 97,441 for 150,000, and merging all of the traffic was exact. Should a report warn of spoiled buckets that its loss doesn't explain?
7. **With many queues that lose markers, there may never be a report.** README.md says to merge between markers that every queue got. Over 600 intervals, with each queue losing 1% of its markers independently, 64 queues allowed 312 reports, and 1,024 queues allowed none. 4,096 queues that lost 0.1% allowed 9, and 64 that lost 10% allowed one. Every queue was back in step after each marker that it got, and the merge was rightly refused as `gap`. Should README.md advise handing a marker that any queue gets to all of them, or at least name this limit?
8. **One bad timestamp spoils an average that looks perfect.** Send a million packets, 1,000 ns apart from the time 4,000,000,000, each taking 50,000. If both clocks wrap at 2^32, as README.md warns against, the report has −164,748. With times since 1970, and one packet stamped 0 by the sender, as when hardware misses a stamp, it has 1,800,000,050,000. Both have no loss, no spoiled bucket and full support. A receiver's clock that's 20,000 behind gives a believable 30,000. Should a caller be able to give a plausible range of delays, so that the first two are noticed?
9. **Under loss, a few very slow packets make the estimate much rougher than its support suggests.** Send a million packets and lose 1% at random. One in 10,000 takes 100,000,000, and the rest take 50,000, so the true average is about 60,000. In 100 trials, the estimates ran from 50,000 to 109,453, each from over 8,400 packets. That comes with sampling, but README.md says that estimates under loss are tested to be "close to the truth". Should it say that this needs delays without rare spikes?
10. **Two cables' summaries can be compared if both number their packets from 0.** This is like 4. Cable A sends the ids 0 to 999 at time 1,000 × id. Cable B receives 0 to 989 at 1,010 × id + 20,000. Comparing them reports 10 lost, and 24,942 from 959 packets. Should README.md advise a seed for each cable, so that `compare` refuses this?

### What was tried
It all ran outside the project, mostly in a caller that added the package by `stet add`.
- 600 random measurements, with random rates up to 2^32, extreme times and lost markers, in seven builds: plain, development, `--min`, `--no-avx512`, release, JavaScript and Wasm. All gave the same bytes and reports. A separate Python program read those bytes by the format's documentation, and agreed on every bucket, checksum and estimate.
- Six versions, from the first that could encode (07732b7) to this one. Under the seeds 0 and 5, all wrote the same bytes for 100,000 packets.
- A caller's `stet test`, `stet release` and `stet prove deps`, which passed, and the message of each type of failure. Ten ways to alter a station, summary or layout from outside, or read its proof-only list, were all refused by the compiler.
- 64 queues recording 6.4 million packets on several threads. Merged, they equaled one station.
- Handmade messages with good checksums: unknown and misnamed fields, a million nested lists, 2^62 records of no bytes, a time sum of −2^127, and each format under the other's first byte. All were refused at once, as were runs of 0x00 and 0xff. A message that leaves out fields of 0 decodes, and so does one complete interval in the second format.
- A summary of 2.4 GB (120 million columns, 400 million packets), and an empty one of 33 banks and a million columns. Both decoded as they were encoded, and the first took 26 s from recording to report.
- The default layout's limit. A million losses, among 2, 10 or 100 million packets, still gave the right constant delay. Ten million losses gave no estimate.
