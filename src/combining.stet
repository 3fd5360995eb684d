// The three steps of `Sketch.combine`.

part of hll

// Returns the key that all of the sketches have.
fn common_key(sketches: [Sketch]) -> Key fails CombineError {
  claim if succeeds {
    every sketch in sketches { sketch.key == result }
  }

  first = sketches.first() else fail :no_sketches
  if sketches.find_where(sketch => sketch.key != first.key) is some(at) { fail :different_key(at) }
  first.key
}

// Returns the lowest of the sketches' precisions, unless one is below `least`.
fn lowest_precision(sketches: [Sketch], least: Precision) -> Precision fails CombineError {
  proved require sketches.size > 0
  claim if succeeds {
    result >= least
      and (every sketch in sketches { result <= sketch.precision() })
      and any sketch in sketches { sketch.precision() == result }
  }

  var lowest = sketches[0].precision()
  for at, sketch in sketches {
    invariant every earlier in sketches[..at] {
      least <= earlier.precision() and lowest <= earlier.precision()
    }

    invariant any each in sketches { each.precision() == lowest }

    if sketch.precision() < least { fail :precision_too_low(at) }
    lowest = min(lowest, sketch.precision())
  }

  lowest
}

// Lowers each sketch's registers to the precision, and merges them.
fn merged_registers(sketches: [Sketch], precision: Precision) -> Registers {
  proved require every sketch in sketches { precision <= sketch.precision() }
  claim result.precision == precision
  claim result.is_dense() == (sketches.any(sketch => sketch.is_dense()) or result.is_crowded())
  claim every index in 0..result.count() {
    result.rank(index) == highest_register(sketches, precision, index)
  }

  var merged = Registers(precision)
  proof registers.sparse_is_not_crowded(merged)
  for at, sketch in sketches {
    // The claims above hold of the sketches so far.
    invariant merged.is_dense()
      == (sketches[..at].any(each => each.is_dense()) or merged.is_crowded())
    invariant every index in 0..merged.count() {
      merged.rank(index) == highest_register(sketches[..at], precision, index)
    }

    spec before = merged
    lowered = sketch.registers.lowered(precision)
    merged.merge(lowered)
    proof crowding.stays_crowded(before, merged)
    proof crowding.stays_crowded(lowered, merged)
  }

  merged
}
