# Notes

## Open questions
- **Can a hostile client see the count?** SPEC.md says that one can't choose values that inflate it. It's taken that they can't see it, since no keyed hash stops one who can. In a trial at the default precision, a client who watched a rounded count of a million while sending 200,000 values found 2,143 that raised it. Those alone added 85,000 to another sketch of a million under the same key, and 2,500 under another key. If clients do see counts, the choices are to publish a count only when its sketch is finished, or to change the key each period, which stops periods from being merged.
- **Can a saved sketch come from someone hostile?** It's taken that it can't, so it ends with a CRC-32. A forged one needs no key, and can make a merged estimate infinite. The alternative is a version 2 that ends with a keyed tag. That would only help callers who refuse version 1, which rule 8 says has to load.
- **Which precisions?** SPEC.md gives no range. The package takes 4 to 18, which is 16 to 262,144 registers. With fewer, an estimate says almost nothing, and 18 is the most that fits in a saved update of three bytes.
- **What does "once the list would be larger" measure?** It's taken to mean bytes. An update takes four times the room of a dense register, so a sketch turns dense when more than a quarter of its registers are set.
- **Does a saved sketch hold its key?** It's taken that it mustn't, since the key is secret. So whoever loads a sketch needs the key, even just to merge it or read its estimate.

## Rules that must always hold
1. Whatever a value hashes to, it lands in a register that exists, with a rank from 1 to 65 minus the precision.
2. A merge keeps each register's maximum. So it doesn't matter which shard is merged into which, and merging a sketch with itself changes nothing.
3. My count doesn't depend on how the sketch is stored: a sparse and a dense sketch of the same values agree register by register and give the same estimate, and merging a word at a time gives what merging one register at a time does.
4. Sketches with different keys or precisions are never mixed, and a merge that's refused changes nothing.
5. A sketch that I saved loads as it was. Bytes that are damaged, or were saved under another key, are refused, and never crash my program.
6. The estimate is close to the true count, and values that were chosen without my key, and without watching my sketches, can't inflate it.
7. Sketches of the same values save as the same bytes, in whatever order they were added or merged, unless `make_dense` was called.
8. Sketches that I saved earlier still load, and merge with new ones. So version 1's bytes, the hash, the key's id and the default precision of 14 don't change.
9. A sparse sketch takes no more memory than a dense one would, apart from the small overhead that README.md gives.

## Other rules that a user would notice
- Values are compared as bytes. "Ann" and "ann" are two values, the empty value counts as one, and text is the same value as its UTF-8 bytes.
- The estimate is 0 for an empty sketch. It's infinite if every register has the highest rank, which takes some 2^64 values, or forged bytes.
- Loading refuses what saving could never write, such as updates out of order or bytes after the checksum, as `:damaged`.
