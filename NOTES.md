# Notes

## Open questions
None.

## Rules that must always hold
1. Whatever a value hashes to, it lands in a register that exists, with a rank from 1 to 65 minus the precision. Lowering keeps to that limit at the new precision.
2. A merge keeps each register's maximum. So it doesn't matter which shard is merged into which, and merging a sketch with itself changes nothing.
3. My count doesn't depend on how the sketch is stored: a sparse and a dense sketch of the same values agree register by register and give the same estimate, low estimate and high estimate, and merging a word at a time gives what merging one register at a time does.
4. Sketches of the same values, key and precision are the same sketch, and save as the same bytes. It doesn't matter in what order or grouping they were added, merged or combined, what was repeated, or whether they were lowered or had that precision from the start. The one exception is that a sketch which `make_dense` was called on, or that came from one, may differ from a sketch without it.
5. Sketches with different keys are never mixed. A merge refuses different precisions too, so I never lose accuracy without asking.
6. Lowering, combining and fitting give a new sketch under the same key, and leave mine as they were. A merge that's refused changes nothing, and nor does asking for the low and high estimates, which never fails.
7. A fitted sketch never saves in more bytes than I allowed, and no higher precision would have fitted.
8. A sketch that I saved loads as it was, even if an earlier release saved it, and merges with new ones. So version 1's bytes, the hash, the key's id and the default precision of 14 don't change.
9. Bytes that are damaged, or were saved under another key, are refused, and never crash my program.
10. The estimate is close to the true count, and values that were chosen without my key, and without watching my sketches, can't inflate it.
11. The estimate, rounded to a whole number, is never below the low estimate or above the high one. Over many keys, or separate sets of values, the true count is between them about 19 times in 20 or more, for small counts and large.
12. In every kind of build, a sparse sketch holds no more memory than a dense one would, however it was made, apart from the overhead that README.md gives. A sketch that was lowered, combined or fitted holds no more than README.md allows for its new precision. In a native build, saved bytes hold at most 128 bytes more than their length.
13. Lowering, combining or fitting a sparse sketch costs about what its list does, and not what a dense one would. The low and high estimates cost about what an estimate does.

## Other rules that a user would notice
- The empty value counts as a value.
- The estimate is 0 for an empty sketch. It's infinite if every register has the highest rank, which takes some 2^64 values, or forged bytes.
- Loading refuses what saving could never write, such as updates out of order or bytes after the checksum, as `:damaged`.
- Fitting to zero bytes, or to a negative number, is refused like any other size that's too small, and doesn't panic.
