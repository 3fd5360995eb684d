# Reviews

## 2027-01-07, at ff3743f
**No bug found.**

### What I tried
All of it was from a separate project that imports the package.
- README.md's three examples print what they say, and bench/main.stet's times are about those that it gives.
- 10,000 random calls were compared with a Python model, which has its own SipHash and rebuilds each sketch from its hashes. They mixed adding, merging, lowering, combining, fitting, loading and `make_dense`, at precisions 4 to 18 and under two keys. They included empty and long values, self-merges, repeats, sizes one byte either side of a fit, registers at the highest rank, exactly a quarter set, and saved bytes that were cut short or doubled. Every saved byte and refusal agreed, and so did every estimate and range, to nine digits.
- The range was tried at all 15 precisions, on every count to 60 and then in steps of 2% to 3%, up to between 2,000 and 100,000. The rounded estimate was never outside it. At precision 4, with 400,000 keys, the worst count was missed 5.1% of the time. From 5 to 17 it was under 5%. At 18, one count was missed 5.1% of the time by 1,500 keys, but 3.4% by 20,000 new ones.
- Values of over 4 GB are told apart by their length and by their last byte.
- A caller can't print a key, encode it as JSON or read its secret, and `trace` of a sketch doesn't show it.

### For the owner to decide
These aren't bugs, but each could hurt a user. The first is new, and README.md or NOTES.md already names the rest. Figures are at precision 14, with the secret `sixteen byte key`.
1. **Many sketches that grow together take more memory than dense ones would.** README.md's limit is on what one sketch holds, and a whole process can pass it. 5,000 dense sketches peak at 82,000 KB, and 5,000 sparse ones of 4,500 values, filled one after another, at 84,000 KB. If all grow together, a value at a time, they peak at 106,000 KB, or 124,000 KB by merges of 100 values. Going on to 6,000 values, where all are dense, gives 131,000 and 140,000 KB. Calling `make_dense` first avoids it. Should README.md warn someone who sizes a machine by NOTES.md's rule 9?
2. **A client who can watch the range can inflate counts.** README.md warns of the estimate, and `high` gives it away too. Watching it while sending 200,000 values to a sketch of 100,000 found 12,778 that raised it. Those took another sketch of 100,000 to a range of 177,465 to 183,329, where the truth is 112,778. Under another key, the estimate was 112,399.
3. **A forged sketch needs no key.** One made from a real sketch's header, the highest ranks and a new CRC-32 loaded and merged, and made the estimate and both ends of the range infinite. A saved sketch's key id also confirmed a guess at the secret.
4. **By default, one stray shard spoils a combined count with no refusal.** v0 to v99999, combined with an empty sketch of precision 4, estimate 158,568, with a range of 104,321 to 330,351. Passing `least_precision` prevents it.
5. **A shard that called `make_dense` passes it on.** Merging an empty one into a sketch of three values takes that from 27 saved bytes to 12,306, and fitting it to 100 bytes then lowers it to precision 6.
6. **A sketch that was made dense early keeps the narrower margin,** against the ticket's words: v0 to v999 give 987 and 1,011. This is NOTES.md's open question. Its registers are a sparse sketch's, so the range is right just as often, and I'd keep it.
