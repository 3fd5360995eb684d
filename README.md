# hll
A keyed HyperLogLog sketch. It estimates how many distinct visitors, search terms or device ids you've seen, in a few kilobytes, and sketches from different shards can be merged. Values are hashed with SipHash-2-4 under your secret key, so a client who can't watch the count can't work out values that would inflate it.

Add it to a Stet project with `stet add PATH/TO/hll local/hll`, and then:

    import codec
    import settings

    import local/hll

    fn main() {
      // Make the secret once, as with `openssl rand -hex 16`, and give the same one to every shard.
      // Keep it, since no saved sketch can be loaded without it, and a Key won't give it back.
      secret = settings.secret("HLL_SECRET") else panic("HLL_SECRET has to be set")
      key = hll.Key(codec.from_hex(secret.expose()) else panic("HLL_SECRET has to be hex"))

      var monday = hll.Sketch(key), tuesday = hll.Sketch(key)
      for name in ["ann", "bo", "ann"] { monday.add(name) }
      for name in ["bo", "cy"] { tuesday.add(name) }

      saved = tuesday.to_bytes()
      monday.merge(hll.Sketch.from_bytes(key, saved))
      Console.print("about {monday.estimate().round()} visitors")  // about 3 visitors
    }

demo/main.stet is a longer example, and bench/main.stet times each call. Build one with `stet build demo/main.stet -o tmp/demo`.

| Call | What it does |
|-|-|
| `Key(secret)` | Makes a key from 16 random bytes. It fails for any other size. |
| `Sketch(key, precision = 14)` | Makes an empty sketch with 2^precision registers. The precision is from 4 to 18. |
| `add(value)` | Counts some text or bytes. |
| `estimate()` | Returns the estimated number of distinct values, as an F64. |
| `merge(other)` | Counts all that another sketch has. It fails with `:different_key` or `:different_precision`. |
| `to_bytes()` | Saves the sketch, without its key. The format is at the top of src/format.stet. |
| `Sketch.from_bytes(key, bytes)` | Loads one. It fails with `:not_a_sketch`, `:unknown_version(n)`, `:damaged` or `:different_key`. |
| `make_dense()` | Skips the sparse stage, which makes the first adds faster, and takes the full memory at once. |
| `precision()`, `is_dense()`, `register_count()`, `register(index)` | Look inside the sketch. |

A sketch starts as a sparse list. For each register that's set, that takes 4 bytes of memory, and saves as 3, after 18 for the header and checksum. It turns dense when more than a quarter are set, and then stops growing. Either kind may hold a little more memory than that, up to 4% of the dense size plus 128 bytes.

| Precision | Standard error | Dense, in memory | Dense, saved |
|-|-|-|-|
| 10 | 3.3% | 1 KB | 786 bytes |
| 14 | 0.8% | 16 KB | 12,306 bytes |
| 18 | 0.2% | 256 KB | 196,626 bytes |

At precision 14, on one server core, adding a short value takes about 20 ns, or 90 ns while the sketch is sparse. Merging two dense sketches takes 0.7 µs, and an estimate 10 µs.

**What the key doesn't protect.**
- Someone who can add values and then watch the count change can learn which values raise it. A rounded estimate is enough, and so are the registers or the saved bytes, so don't show those to clients as they change. What they learn inflates other sketches under the same key too, until you change the key.
- The checksum in a saved sketch catches accidents but not forgery. Anyone who has seen one can forge another without the key, and merging it can make your estimate infinite. So load sketches only from shards and storage that you trust.
- A saved sketch's key id lets anyone test guesses at the secret, so use random bytes and not a password.

## What's proved
Adding and merging:
- For any hash, the register index is below the register count, and the rank is from 1 to 65 minus the precision. No sketch has a higher rank, even one that was loaded.
- The index is the hash's top bits, and the rank is the position of the first 1 among the rest. Adding a value raises that register to that rank, if it's higher, and leaves the others alone. Adding it again changes no register.
- A merge leaves each register at the higher of the two. So either order gives the same registers, merging a sketch with itself changes none, and merging two shards gives the registers of one sketch of all their values.
- A merge fails exactly when the keys or the precisions differ, and then changes nothing.
- The default precision is 14.

Sparse and dense:
- A sparse and a dense sketch of the same values agree register by register, and give the same estimate to the last bit.
- After an add or a merge, a sketch is dense exactly if it was already, or the other sketch was, or more than a quarter of its registers are set.
- Merging dense registers a word at a time gives the same result as merging them one at a time.

Saving and loading:
- `to_bytes` writes the format that's at the top of src/format.stet.
- A saved sketch loads under its key, exactly as it was. Bytes only load if they're just what the loaded sketch would save as.
- Sketches of the same values, with the same key and precision, save as the same bytes, however the values were ordered, repeated or shared among shards. That leaves out a sketch that `make_dense` made dense early, and any that it's merged into.
- A saved sketch with any one byte changed is refused. An undamaged one is refused with `:different_key` under a key that has another id.

No value or saved bytes can make a call panic, short of running out of memory. `register` does require an index that's in range, and `Sketch` a precision that is. Adding, merging, estimating, saving and loading always finish.

The proofs take a value's hash and a key's id as given, and rely on the claims of Stet's own library, such as its CRC-32's. They follow the estimate as far as the number of registers that have each rank, and no further. The laws that take several calls are in proved.stet, src/proofs/sketch.stet and src/proofs/order.stet.

## What's only tested
- That the hash is SipHash-2-4 under your key, and that values crafted for one key don't skew the count under another.
- That a key's id is the one that version 1 saved, and that other keys have other ids. An id has 64 bits, so two keys can share one by chance.
- The formula that turns those numbers of registers into an estimate. It's compared with a separate implementation. Its accuracy is tested on up to ten million real values under one key, on up to 2,000 under each of 200 keys, and on the expected registers for up to 2^64.
- How much memory a sketch holds.
- That a saved sketch which is cut short or added to is refused. Damage to more than one byte can get past a CRC-32, about once in four billion times.
- Which failure damaged bytes give, which one a merge gives if just the key or just the precision differs, and their messages.
