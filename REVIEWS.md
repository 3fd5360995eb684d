# Reviews

## 2027-01-07, at ff3743f
**No bug found.**

### What I tried
All of it was from a separate project that imports the package.
- README.md's three examples print what they say, and bench/main.stet's times are about those that it gives.
- 10,000 random calls were compared with a Python model, which has its own SipHash and rebuilds each sketch from its hashes. They mixed adding, merging, lowering, combining, fitting, loading and `make_dense`, at precisions 4 to 18 and under two keys. They included empty and long values, self-merges, repeats, sizes one byte either side of a fit, registers at the highest rank, exactly a quarter set, and saved bytes that were cut short or doubled. Every saved byte and refusal agreed, and so did every estimate and range, to nine digits.
- The range was tried at all 15 precisions, on every count to 60 and then in steps of 2% to 3%, up to between 2,000 and 100,000. The rounded estimate was never outside it. At precision 4, with 400,000 keys, the worst count was missed 5.1% of the time. From 5 to 17 it was under 5%. At 18, one count was missed 5.1% of the time by 1,500 keys, but 3.4% by 20,000 new ones.
- Values of over 4 GB are told apart by their length and by their last byte.
- A caller can't print a key, encode it as JSON or read its secret, and `trace` of a sketch doesn't show it.

### For the owner to decide
These aren't bugs, but each could hurt a user. The first is new, and README.md or NOTES.md already names the rest. Figures are at precision 14, with the secret `sixteen byte key`.
1. **Many sketches that grow together take more memory than dense ones would.** README.md's limit is on what one sketch holds, and a whole process can pass it. 5,000 dense sketches peak at 82,000 KB, and 5,000 sparse ones of 4,500 values, filled one after another, at 84,000 KB. If all grow together, a value at a time, they peak at 106,000 KB, or 124,000 KB by merges of 100 values. Going on to 6,000 values, where all are dense, gives 131,000 and 140,000 KB. Calling `make_dense` first avoids it. Should README.md warn someone who sizes a machine by NOTES.md's rule 9?
2. **A client who can watch the range can inflate counts.** README.md warns of the estimate, and `high` gives it away too. Watching it while sending 200,000 values to a sketch of 100,000 found 12,778 that raised it. Those took another sketch of 100,000 to a range of 177,465 to 183,329, where the truth is 112,778. Under another key, the estimate was 112,399.
3. **A forged sketch needs no key.** One made from a real sketch's header, the highest ranks and a new CRC-32 loaded and merged, and made the estimate and both ends of the range infinite. A saved sketch's key id also confirmed a guess at the secret.
4. **By default, one stray shard spoils a combined count with no refusal.** v0 to v99999, combined with an empty sketch of precision 4, estimate 158,568, with a range of 104,321 to 330,351. Passing `least_precision` prevents it.
5. **A shard that called `make_dense` passes it on.** Merging an empty one into a sketch of three values takes that from 27 saved bytes to 12,306, and fitting it to 100 bytes then lowers it to precision 6.
6. **A sketch that was made dense early keeps the narrower margin,** against the ticket's words: v0 to v999 give 987 and 1,011. This is NOTES.md's open question. Its registers are a sparse sketch's, so the range is right just as often, and I'd keep it.

## 2027-01-07, second review, at 86770b8
**One bug found, in memory use, and only in a build for JavaScript.** I found no wrong count, range or saved byte. Figures are at precision 14, with the secret `sixteen byte key`, unless they say otherwise.

### Bug: built for JavaScript, a sparse sketch takes up to ten times a dense one's memory
- **Input.** In a project that imports the package, export a function that keeps a list of 5,000 sketches, each with v0 to v4499, which leaves them sparse. Build it with `stet release FILE --lib js`. In node 22, with `--expose-gc`, compare `heapUsed + arrayBuffers` before and after the call, each after `gc()`.
- **Right answer.** About 17 KB a sketch at most. NOTES.md's rule 9 says that a sparse sketch takes no more memory than a dense one, and README.md gives 4 bytes for each register that's set. SPEC.md has it turn dense "once the list would be larger". None of them limits that to a native build.
- **What it did.** Each took 167 KB, which is 43 bytes for each register that's set, and loading them from saved bytes gives the same. With `make_dense` called first, each took 17 KB. A sparse sketch passes a dense one at about 400 values. At precision 18, v0 to v69999 take 2,630 KB, against 263 KB.
- **The harm.** 30,000 such sketches ended node with "JavaScript heap out of memory", at its default limit of 4 GB. Made dense first, they ran in 571 MB. The same list is within the rule in a native build and in Wasm.

### What I tried
All of it was from separate projects that import the package.
- **Other builds.** Some 3,200 sketches, at every precision, were made by adding, merging, loading, lowering, combining and fitting. Their saved sizes and checksums, estimates (to the last bit) and ranges were the same in development, ordinary and release builds, and in JavaScript and Wasm.
- **The first finished version,** 9a04fcb, beside this one in one program. At every precision, they save the same bytes, give the same estimates, and load each other's sketches, including lowered ones.
- **Three million altered saved sketches with a correct checksum.** None panicked. The 1.9 million that loaded saved as the same bytes, had the rounded estimate in the range, and lowered, combined and fitted properly. A forged one of 1 GB was refused in 0.4 s.
- **One key and patterned values,** such as IP addresses, UUIDs in sequence, a long shared prefix and runs of zero bytes, at precision 8 or 12. Under each of three keys, including all zeros, the range missed 2% to 4% of 1,000 separate sets.
- **Adding one value at a time,** under 200 keys at each precision from 4 to 12. The estimate and `high` never fell. `low` can, as in the ticket's case 4.
- **Many shards.** 400 that were made on several cores from one shared sketch combined to the right bytes. Combining takes time in step with the list: 400,000 small sketches at precision 18 take 0.3 s.

### For the owner to decide
These aren't bugs, but each could hurt a user, and none is in the review above.
1. **Under one key, the range's misses come in runs.** "One time in twenty" is over many keys, which README.md doesn't say beside the figure, and a user keeps one key. I read a running total of 100,000 visitors on each of 100 days, with 100 new ones a day. It missed 3.2% of the time in all, but of 2,000 keys, 1,862 never missed, 63 missed on most days, and 25 missed on every day. Should README.md say that asking again about mostly the same visitors isn't a second opinion?
2. **A sketch that's alone in a handle or an isolated task costs two to three times as much if it grew through the sparse stage.** With one sketch of 4,500 or 6,000 values in each handle, a Python or Wasm host uses 37 to 40 KB for each, against 17 to 20 KB with `make_dense` first. hll.tests can't see this: its own measure gives 15,872 bytes for v0 to v4499 under `stet test`, and 49,312 in a built program. It's akin to point 1 above.
3. **Saved bytes that are kept in memory take more room than the sketch.** 5,000 results of `to_bytes`, of 12,306 bytes each, peak at 112,000 KB, where the 5,000 dense sketches take 82,000 KB.
4. **A column that pads with zeros makes a sketch unloadable.** README.md fits a sketch to "a column of 4,096 bytes". Padded to that size, as a fixed-width one would be, it's refused as `:damaged`. Trimming the zeros isn't safe either, since 14 of 2,000 saved sketches ended in a zero of their own. Should the example say that the column has to keep the length?
5. **A wrapper for Python can't export `hll.Precision`, `hll.LoadError` or `hll.HigherPrecision`.** The build refuses them as not public, so it has to declare its own. JavaScript and Wasm accept them.
