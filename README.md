# hll
This package estimates how many distinct visitors, search terms or device ids you've seen across many shards of a log, without keeping the values. Each shard fills a HyperLogLog sketch, which by default saves in about 12 KB at most, and is typically off by 0.8%. Merging the sketches gives one count, in which a value that several shards saw is counted once. Values are hashed with SipHash-2-4 under your secret key, so a client who can't watch the count can't work out values that would inflate it.

## Counting across shards
Make a Stet project, and add this package to it:

    stet new visitors tool empty
    cd visitors
    stet add PATH/TO/hll local/hll

Put this in src/main.stet. It counts in two shards and saves their sketches, and then loads and merges them.

    import codec
    import settings

    import local/hll

    // Each shard counts the visitors in its own log, and sends back its saved sketch.
    fn count_shard(key: hll.Key, first: Int, end: Int) -> List<u8> {
      var sketch = hll.Sketch(key)
      for n in first..end { sketch.add("visitor-{n}") }
      sketch.to_bytes()
    }

    fn main() {
      secret = settings.secret("HLL_SECRET") else panic("HLL_SECRET has to be set")
      key = hll.Key(codec.from_hex(secret.expose()) else panic("HLL_SECRET has to be hex"))

      // There are 100,000 visitors, and both shards see 20,000 of them.
      shards = [count_shard(key, 0, 60_000), count_shard(key, 40_000, 100_000)]

      var total = hll.Sketch(key)
      for saved in shards { total.merge(hll.Sketch.from_bytes(key, saved)) }

      range = total.estimate_range()
      Console.print("about {total.estimate().round()} visitors, from {range.low} to {range.high}")
    }

Then make a secret, build the program and run it:

    export HLL_SECRET=$(openssl rand -hex 16)
    stet build
    tmp/main

It prints a line such as `about 100245 visitors, from 98641 to 101901`. The figures depend on the secret.

**Make the secret once, give the same one to every shard, and keep it.** No saved sketch can be loaded without it, and a Key won't give it back.

**Store a sketch's exact bytes, and so its length.** A fixed-width column pads a sketch with zeros, and it's then refused as `:damaged`. Trimming them isn't safe either, since a saved sketch can end in a zero. So use a column of variable length, or store the length beside the bytes.

## Reading the range
The range is a low and a high estimate, which help you to tell a rise from noise.

**The two figures aren't a guarantee.** The true count falls outside them about one time in twenty, or less often. That's over many keys, or over separate sets of values. Under one key, asking again about mostly the same values isn't a second opinion, since the error stays much the same. When a growing total was read on each of 100 days, under 1,000 keys, the range missed on 3.1% of days in all. But 936 keys never missed, and 12 missed every day.

A sketch counts in small numbers called registers, and its precision says how many it has. The range's width goes by that number, m, and not by any precision that the sketch was lowered from. Its margin is 1.5 / √m while at most a quarter of the registers are set, and 2.08 / √m, or twice the standard error, after that. So `make_dense` changes no figure.
- `low` is estimate / (1 + margin), rounded down, or the number of registers that are set if that's more.
- `high` is estimate / (1 − margin), rounded up.

Both are whole, but are F64s, since they can be as large as the estimate. They're 0 for an empty sketch, and infinite if the estimate is.

## What the key doesn't protect
- Someone who can add values and then watch the count change can learn which values raise it. A rounded estimate is enough, and so are the registers or the saved bytes, so don't show those to clients as they change. What they learn inflates other sketches under the same key too, until you change the key.
- The checksum in a saved sketch catches accidents but not forgery. Anyone who has seen one can forge another without the key, and merging it can make your estimate infinite. So load sketches only from shards and storage that you trust.
- A saved sketch's key id lets anyone test guesses at the secret, so use random bytes and not a password.

## The calls
| Call | What it does |
|-|-|
| `Key(secret)` | Makes a key from 16 random bytes. It fails for any other size. |
| `Sketch(key, precision = 14)` | Makes an empty sketch with 2^precision registers. |
| `add(value)` | Counts some text or bytes. Values are compared as bytes, so "Ann" and "ann" are two, and text is the same value as its UTF-8. |
| `estimate()` | Returns the estimated number of distinct values, as an F64. |
| `estimate_range()` | Returns an `EstimateRange`, whose `low` and `high` say how far off the estimate may be. It never fails. |
| `merge(other)` | Counts all that another sketch has. It fails with `:different_key`, or else `:different_precision`. |
| `lowered(precision)` | Returns the sketch that the same values would have made at that precision. It fails with `HigherPrecision` for one above the sketch's own. |
| `Sketch.combine(sketches, least_precision = 4)` | Returns a sketch of all their values, at the lowest precision in the list. It fails with `:no_sketches`, `:different_key(position)`, or else `:precision_too_low(position)`. The position, from 0, is the first at fault, and each key is compared with the first sketch's. |
| `fitted(max_bytes)` | Returns the sketch lowered to the highest precision that saves in that many bytes. It fails with `TooFewBytes`, whose `needed` is the size at precision 4. |
| `to_bytes()` | Saves the sketch, without its key. The format is at the top of src/format.stet. |
| `Sketch.from_bytes(key, bytes)` | Loads one. It fails with `:not_a_sketch`, `:unknown_version(n)`, `:damaged` or `:different_key`. |
| `make_dense()` | Gives the sketch all of its registers at once, which makes the first adds faster. See "Memory and speed". |
| `precision()`, `is_dense()`, `register_count()`, `register(index)` | These look inside the sketch. |

A precision is from 4 to 18. Any other is your mistake and not a refusal, so it panics wherever you pass it. So does an index that's out of range for `register`.

## Choosing and changing the precision
A sketch has 2^precision registers, and more of them give a smaller error. It starts *sparse*, as a list of the registers that are set. For each of those it takes 4 bytes of memory, and saves as 3, after 18 for the header and checksum. It turns *dense* when more than a quarter are set, and then stops growing.

| Precision | Standard error | Dense, in memory | Dense, saved |
|-|-|-|-|
| 10 | 3.3% | 1 KB | 786 bytes |
| 14 | 0.8% | 16 KB | 12,306 bytes |
| 18 | 0.2% | 256 KB | 196,626 bytes |

`merge` refuses sketches of different precisions, so that nobody loses accuracy without asking. To ask, combine them. You can add this to the end of `main` above:

    var web = hll.Sketch(key, 16), app = hll.Sketch(key, 14)
    for n in 0..60_000 { web.add("v{n}") }
    for n in 40_000..100_000 { app.add("v{n}") }

    // This has precision 14. A stray shard below that is refused, and can't spoil the figure.
    both = hll.Sketch.combine([web, app], least_precision: 14)
    Console.print("about {both.estimate().round()} visitors")  // about 100,000

    // This is for a column of up to 4,096 bytes. It has precision 12, and saves in 3,090.
    archived = both.fitted(4096)
    Console.print("precision {archived.precision()}, in {archived.to_bytes().size} bytes")

**Lowering costs accuracy, and can't be undone.** Each step down halves the registers, and multiplies the standard error by about 1.4, so going from 14 to 10 takes it from 0.8% to 3.3%. That's just the error of a sketch that had the lower precision from the start. Nothing raises a precision again, and whatever a lowered sketch is combined with comes down to it too, even if it's empty. So keep the original for as long as you may want its accuracy.

`lowered`, `combine` and `fitted` each return a new, ordinary sketch under the same key, and leave yours as they were. It's dense if one that it came from is, or more than a quarter of its registers are set. A fitted sketch that's still sparse can outgrow its bytes if you add to it, so fit it last.

## Memory and speed
**To size a machine, allow 40 KB for each sketch at precision 14, or 17 KB if you call `make_dense` on it first.** A sketch that grows through the sparse stage frees smaller lists on the way, and the allocator keeps some of that room, even once the sketch is dense. This is what was measured for each sketch, at precision 14 on Linux:

| Use | Grown from sparse by adds | Made dense first |
|-|-|-|
| One sketch in each handle of a native library | up to 37 KB | 16.6 KB |
| 5,000 that grow together in a program, from the same values | a peak of 18 to 24 KB | 16.4 KB |
| The same, each from values of its own | a peak of 23 to 36 KB | 16.4 KB |

Growing by merges can take more than growing by adds. When 5,000 grew together by merges of the same values, each took 27 KB.

At other precisions, the cost isn't in step with the dense size. In a handle, a sketch took up to 7.2 KB at precision 10, and 465 KB at 18, against 2.1 KB and 257 KB if it was made dense first.

Those figures are for the whole process. The sketch itself, whether sparse or dense, holds only the memory that "Choosing and changing the precision" gives, plus up to 4% of the dense size plus 128 bytes. One that was lowered, combined or fitted goes by its new precision. In a native build, saved bytes hold at most 128 bytes more than their length.

Built for JavaScript, node adds overheads of its own, and a dense sketch takes about 17,200 bytes at precision 14. There a sparse one may take its 4 bytes a register, plus a tenth of what a dense one of the same precision takes, plus 1 KB. So it's never over a dense one by more than that tenth and 1 KB.

At precision 14, on one server core, adding a short value takes about 20 ns, or 90 ns while the sketch is sparse. Merging two dense sketches takes 0.7 µs, and an estimate, or its range, 10 µs. The work on a sparse sketch goes by the length of its list. At precision 18, lowering a sketch of ten values takes about 0.3 µs, and fitting it up to 3 µs, where a dense one takes up to 40 µs.

## What's proved
The proofs are about the registers and the saved bytes, and how the range follows from the estimate. **None of them says that the estimate or the range is near the true count, or that the key stops crafted values.** Those are only tested.

The names after each line say where it's claimed. One with a dot is a function that carries the claim, and `Sketch`'s are in hll.stet. Any other is a law in proved.stet, under the same heading as here.

Below, a sketch is "made dense early" if `make_dense` was called on it, or on a sketch that it came from, and at most a quarter of its registers are set.

Adding and merging:
- For any hash, the register index is below the register count, and the rank is from 1 to 65 minus the precision. No sketch has a higher rank, even one that was loaded. (`Update.from_hash`, `Sketch.register`)
- The index is the hash's top bits, and the rank is the position of the first 1 among the rest. Adding a value raises that register to that rank, if it's higher, and leaves the others alone. Adding it again changes no register. (`Update.from_hash`, `Sketch.add`, `a_repeat_changes_nothing`)
- A merge leaves each register at the higher of the two. So either order gives the same registers, merging a sketch with itself changes none, and merging two shards gives the registers of one sketch of all their values. (`Sketch.merge`, `merging_is_commutative`, `merging_with_itself_changes_nothing`, `merging_is_like_adding`)
- A merge fails exactly when the keys or the precisions differ, and then changes nothing. It reports the keys whenever they differ. (`Sketch.merge`)
- The default precision is 14. (`default_precision_is_14`)

Sparse and dense:
- A sparse and a dense sketch of the same values agree register by register, and give the same estimate, low estimate and high estimate to the last bit. (`sparse_and_dense_agree`, `estimate_ignores_storage`)
- After an add or a merge, a sketch is dense exactly if it was already, or the other sketch was, or more than a quarter of its registers are set. (`Sketch.add`, `Sketch.merge`)
- Merging dense registers a word at a time gives the same result as merging them one at a time. (`dense.merge`)

Lowering, combining and fitting:
- A lowered sketch is the one that you'd have had by choosing that precision from the start, with the same key and values, and it saves as the same bytes. If the original was made dense early, it matches one that you called `make_dense` on. (`lowering_is_like_starting_lower`, `lowering_keeps_the_values`)
- Lowering is refused exactly when the precision is higher. The same precision changes nothing, and lowering in two steps gives what one step does. (`Sketch.lowered`, `the_same_precision_changes_nothing`, `lowering_twice_is_lowering_once`)
- A combined sketch has the list's one key and its lowest precision, and each register is the highest that any of the sketches has when it's lowered to that. It saves as the same bytes in any order or grouping, and with any sketch repeated. If none of them was made dense early, it's just the sketch of all their values. (`Sketch.combine`, `combining_ignores_order_and_repeats`, `combining_ignores_grouping`, `combining_includes_every_value`)
- Combining is refused exactly when the list is empty, a key differs or a precision is below the least, in that order, and the position is the first at fault. (`Sketch.combine`)
- A lowered or combined sketch is dense exactly if one that it came from is, or more than a quarter of its registers are set. (`Sketch.lowered`, `Sketch.combine`)
- A fitted sketch is the original lowered, saves in no more bytes than you allowed, and no higher precision, up to the original's, would have. Fitting is refused exactly when no precision fits, and then gives the size at precision 4. (`Sketch.fitted`, `fitting_picks_the_highest`)

The low and high estimates:
- They follow from the estimate, the sketch's own precision and the number of registers that are set, by the formulas above. Both are 0 for an empty sketch, and infinite if the estimate is. (`Sketch.estimate_range`, `an_empty_sketch_has_a_range_of_zero`)
- The rounded estimate is never below the low one or above the high one. Only part of this is proved: the proof assumes that the estimate is from 0 to 10^30, and rounds to at least the number of registers that are set. The whole rule is tested. (`Sketch.estimate_range`)
- Asking can't change the sketch, since the call only reads it.

Saving and loading:
- `to_bytes` writes the format that's at the top of src/format.stet. (`Sketch.to_bytes`)
- A saved sketch loads under its key, exactly as it was. Bytes only load if they're just what some sketch would save as, but a forged sketch can meet that too. (`a_saved_sketch_loads_as_it_was`, `Sketch.from_bytes`, `only_what_saving_writes_loads`)
- Sketches of the same values, with the same key and precision, save as the same bytes, however the values were ordered, repeated or shared among shards. That leaves out a sketch that was made dense early. (`a_new_sketch_has_no_values`, `adding_includes_the_value`, `merging_includes_both`, `same_values_save_the_same`)
- A saved sketch with any one byte changed is refused. (`a_changed_byte_is_refused`)
- A saved sketch holds a 64-bit id for its key. Loading it under a key that has another id fails with `:different_key`. (`another_key_is_refused`)

No value or saved bytes can make a call panic, short of running out of memory. Adding, merging, lowering, combining, fitting, estimating (with or without a range), saving and loading always finish.

The proofs don't cover how a value's hash or a key's id is worked out, and they rely on the claims of Stet's own library, such as its CRC-32's. For the estimate, they show that the registers of each rank are counted correctly, and don't cover the formula that's applied to those counts.

## What's only tested
- That the hash is SipHash-2-4 under your key, and that values crafted for one key don't skew the count under another.
- That a key's id is the one that version 1 saved, and that other keys have other ids. An id has 64 bits, so two keys can share one by chance.
- The formula that turns the counts of each rank into an estimate. It's compared with a separate implementation. Its accuracy is tested on up to ten million real values under one key, on up to 2,000 under each of 200 keys, and on the expected registers for up to 2^64.
- That the rounded estimate is always in the range. It's tried at every precision with every number of registers set, all to the lowest rank or all to the highest, and on generated mixtures of ranks.
- That the true count is in the range about 19 times in 20 or more. It's tried at five precisions, from 10,000 keys and up to 4,000 values at precision 4, to 50 keys and up to a million values at 18.
- How much memory a sketch holds, in native code and in node, how much its saved bytes hold, and that lowering, combining or fitting a small sparse one never takes a dense one's. That a process needs no more than the 40 KB or 17 KB for each sketch, in the uses above. The times are only measured.
- That a saved sketch which is cut short or added to is refused. Damage to more than one byte can get past a CRC-32, about once in four billion times.
- Which failure damaged bytes give, the two precisions in a `HigherPrecision`, and every failure's message.

## Working on the package
- hll.stet has the calls, and src/ has the code behind them. NOTES.md lists the rules that a change has to keep.
- proved.stet has the laws, and src/proofs/ has the lemmas that serve them. `stet prove --thorough` checks them all.
- test/ has a file of tests for each subject, and the scripts. A module's own tests are beside it. `stet test --thorough --scripts` runs them all.
- measured/ has the programs whose memory the scripts measure, as the top of test/memory.tests explains.
- demo/main.stet is another example, and bench/main.stet times each call. Build one with `stet build demo/main.stet -o tmp/demo`.
