# Notes

## Open questions
None.

## Rules that must always hold
1. Whatever a value hashes to, it lands in a register that exists, with a rank from 1 to 65 minus the precision.
2. A merge keeps each register's maximum. So it doesn't matter which shard is merged into which, and merging a sketch with itself changes nothing.
3. My count doesn't depend on how the sketch is stored: a sparse and a dense sketch of the same values agree register by register and give the same estimate, low estimate and high estimate, and merging a word at a time gives what merging one register at a time does.
4. Sketches with different keys are never mixed. A merge refuses different precisions too, so I never lose accuracy without asking, and a merge that's refused changes nothing.
5. A sketch that I saved loads as it was. Bytes that are damaged, or were saved under another key, are refused, and never crash my program.
6. The estimate is close to the true count, and values that were chosen without my key, and without watching my sketches, can't inflate it.
7. Sketches of the same values save as the same bytes, in whatever order they were added or merged, unless `make_dense` was called.
8. Sketches that I saved earlier still load, and merge with new ones. So version 1's bytes, the hash, the key's id and the default precision of 14 don't change.
9. In every kind of build, a sparse sketch holds no more memory than a dense one would, however it was made, apart from the overhead that README.md gives. A sketch that was lowered, combined or fitted holds no more than README.md allows for its new precision.
10. A lowered sketch is the one that I'd have had by choosing that precision from the start, and saves as the same bytes. No rank passes 65 minus the new precision.
11. Combining gives the same bytes in any order or grouping, and with any sketch repeated.
12. A fitted sketch never saves in more bytes than I allowed, and no higher precision would have fitted.
13. Lowering, combining and fitting give a new sketch under the same key, and leave mine as they were. For a sparse sketch they cost about what its list does, and not what a dense one would.
14. The estimate, rounded to a whole number, is never below the low estimate or above the high one.
15. Over many keys, or separate sets of values, the true count is from the low estimate to the high one about 19 times in 20 or more, for small counts and large.
16. Asking for the low and high estimates never fails, changes no estimate or saved byte, and costs about what an estimate does.
17. In a native build, saved bytes hold at most 128 bytes more memory than their length.

## Other rules that a user would notice
- Values are compared as bytes. "Ann" and "ann" are two values, the empty value counts as one, and text is the same value as its UTF-8 bytes.
- The estimate is 0 for an empty sketch. It's infinite if every register has the highest rank, which takes some 2^64 values, or forged bytes.
- With m registers, the margin is 1.5 / √m while at most a quarter of them are set, as in every sparse sketch, and 2.08 / √m after that. So a sketch that was made dense early keeps the narrower one. It goes by the sketch's own precision, and not one that it was lowered from.
- The low estimate is the unrounded estimate / (1 + margin), rounded down, or the number of registers that are set if that's more. The high one is the estimate / (1 − margin), rounded up. Both are 0 for an empty sketch, and infinite if the estimate is.
- Loading refuses what saving could never write, such as updates out of order or bytes after the checksum, as `:damaged`.
- Clients don't see counts. No keyed hash stops one who can watch a count from learning which values raise it, so README.md warns of that.
- Saved sketches come from trusted storage. They end with a CRC-32, which doesn't stop forgery, so README.md warns of that too. There's no version 2.
- Precisions run from 4 to 18. One outside that range is the caller's mistake, and not a refusal, wherever it's passed.
- SPEC.md's "once the list would be larger" is measured in bytes, so a sketch turns dense when more than a quarter of its registers are set.
- A saved sketch doesn't hold its key, so loading needs the key, even just to merge it or read its estimate.
- A merge whose keys and precisions both differ reports the keys.
- Lowering to a sketch's own precision gives an equal sketch. A higher one is refused, even for an empty sketch.
- Combining gives the lowest precision in the list, and an empty sketch's counts too.
- A lowered, combined or fitted sketch is dense exactly if one that it came from is, or more than a quarter of its own registers are set.
- Combining refuses an empty list, a key that differs from the first sketch's, and a precision below the least that the caller accepts, which is 4 by default. The last two give the position, from 0, of the first sketch at fault. A different key anywhere is reported ahead of any low precision.
- Fitting counts the header and checksum, and keeps the precision of a sketch that already fits. If even precision 4 is too large, as it is for zero or a negative number, the refusal gives the bytes that precision 4 needs.
