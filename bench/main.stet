// Times each operation, at the default precision and the highest.
import hll { Key, Precision, Sketch }

fn sketch_of(key: Key, precision: Precision, start: Int, end: Int) -> Sketch {
  var sketch = Sketch(key, precision)
  for n in start..end { sketch.add(u64(n).le_bytes()) }
  sketch
}

// Each round does `calls` calls. Its result is printed so that the work can't be optimized away.
fn time<E>(name: Str, rounds: Int, calls: Int, round: fn() -> F64 fails E) fails E {
  start = Clock.monotonic()
  var total = 0.0
  for _ in 0..rounds { total += round() }
  nanos = (Clock.monotonic() - start).micros() * 1000 / (rounds * calls)
  Console.print("  {name.pad_end(16)} {"{nanos}".pad_start(8)} ns  ({total.round()})")
}

fn main() {
  key = Key(Random.bytes(16))
  for precision in [14, 18] {
    Console.print("precision {precision}")
    few = (1 << precision) / 8
    for (layout, count, rounds) in [("sparse", few, 100), ("dense", 20_000_000, 1)] {
      time("{layout} add", rounds, count, () => sketch_of(key, precision, 0, count).estimate())

      var sketch = sketch_of(key, precision, 0, count)
      other = sketch_of(key, precision, few / 2, few / 2 + count)
      saved = other.to_bytes()
      time("{layout} merge", 2000, 1, () => {
        sketch.merge(other)
        F64(sketch.register(0))
      })

      tiny = sketch_of(key, precision, 0, 10)
      time("{layout} merge 10", 2000, 1, () => {
        sketch.merge(tiny)
        F64(sketch.register(0))
      })

      // Without an edit in each round, the estimate would only be worked out once.
      time("{layout} estimate", 2000, 1, () => {
        sketch.add("again")
        sketch.estimate()
      })

      time("{layout} range", 2000, 1, () => {
        sketch.add("again")
        sketch.estimate_range().high
      })

      time("{layout} save", 2000, 1, () => F64(other.to_bytes().size))
      time("{layout} load", 2000, 1, () => F64(Sketch.from_bytes(key, saved).register(0)))
      time("{layout} lower", 2000, 1, () => F64(other.lowered(precision - 4).register(0)))
      time("{layout} fit", 2000, 1, () => F64(other.fitted(30).register(0)))
    }

    // These are sketches of ten values each, and should cost far less than the dense ones above.
    archive = List.filled_by(100, n => sketch_of(key, precision, 10 * n, 10 * n + 10))
    time("small lower", 2000, 1, () => F64(archive[0].lowered(precision - 4).register(0)))
    time("small fit", 2000, 1, () => F64(archive[0].fitted(30).register(0)))
    time("small combine", 200, archive.size, () => F64(Sketch.combine(archive).register(0)))
  }
}
