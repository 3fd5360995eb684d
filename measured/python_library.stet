// A library that keeps one sketch in each handle, for test/memory_of_process.py to measure.
import hll { Key, Sketch }

pub type Counter { sketch: Sketch }

export fn Counter.new(is_made_dense: Bool) -> Counter {
  var sketch = Sketch(Key("sixteen byte key") catch _ { panic("it has 16 bytes") })
  if is_made_dense { sketch.make_dense() }
  Counter { sketch }
}

export fn Counter.add_visitors(edit self, count: Size) {
  for n in 0..count { @sketch.add("v{n}") }
}
