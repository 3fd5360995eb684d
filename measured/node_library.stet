// A library that keeps many sketches, for test/memory_in_node.mjs to measure.
import hll { Key, Precision, Sketch }

// A pair of numbers stands for the texts from "v{first}" up to "v{end}".
pub type Step =
  | add(Int, Int)
  | merge(Int, Int)
  | combine(Int, Int)
  | lower(Int)
  | fit(Int)
  | reload
  | duplicate
  | make_dense

pub data Summary {
  precision: Int,
  is_dense: Bool,
  set_count: Int,
  saved_size: Int,
  low: F64,
  high: F64,
}

pub type Shelf { sketches: List<Sketch> }

// Each sketch goes through the steps for itself, since a copy wouldn't keep any spare room.
export fn Shelf.new(count: Size, precision: Int, steps: [Step]) -> Shelf {
  sketches = List.filled_by(count, _ => made(precision, steps)) catch e { panic("refused: {e}") }
  Shelf { sketches }
}

export fn Shelf.summary(self) -> Summary {
  sketch = @sketches[0]
  range = sketch.estimate_range()
  ranks = List.filled_by(sketch.register_count(), index => sketch.register(index))
  Summary {
    precision: sketch.precision(),
    is_dense: sketch.is_dense(),
    set_count: ranks.count(rank => rank > 0),
    saved_size: sketch.to_bytes().size,
    low: range.low,
    high: range.high,
  }
}

fn made(precision: Precision, steps: [Step]) -> Sketch {
  key = Key("sixteen byte key")
  var sketch = Sketch(key, precision)
  for step in steps {
    match step {
      :add(first, end) => for n in first..end { sketch.add("v{n}") }
      :merge(first, end) => sketch.merge(visitors(key, sketch.precision(), first, end))
      :combine(first, end) => sketch = Sketch.combine([sketch, visitors(key, 18, first, end)])
      :lower(to) => sketch = sketch.lowered(to)
      :fit(max_bytes) => sketch = sketch.fitted(max_bytes)
      :reload => sketch = Sketch.from_bytes(key, sketch.to_bytes())
      :duplicate => sketch = List.filled(2, sketch)[0]
      :make_dense => sketch.make_dense()
    }
  }

  sketch
}

fn visitors(key: Key, precision: Precision, first: Int, end: Int) -> Sketch {
  var sketch = Sketch(key, precision)
  for n in first..end { sketch.add("v{n}") }
  sketch
}
