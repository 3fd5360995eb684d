// Counts the distinct visitors in three log shards, where some visitors appear in more than one.
import hll { Key, Sketch }

// This stands for a job that reads one shard's log, and sends back its saved sketch.
fn count_shard(key: Key, first_visitor: Int, visitors: Int) -> List<u8> {
  var sketch = Sketch(key)
  for visit in 0..3 * visitors { sketch.add("visitor-{first_visitor + visit % visitors}") }
  sketch.to_bytes()
}

fn main() {
  // A real program makes its secret once, and keeps it, since saved sketches need the same one.
  key = Key(Random.bytes(16))

  var total = Sketch(key)
  for (first_visitor, visitors) in [(0, 60_000), (40_000, 60_000), (99_900, 100)] {
    saved = count_shard(key, first_visitor, visitors)
    shard = Sketch.from_bytes(key, saved)
    Console.print("{visitors} visitors: about {shard.estimate().round()}, in {saved.size} bytes")
    total.merge(shard)
  }

  Console.print("100000 visitors in all: about {total.estimate().round()}")
}
