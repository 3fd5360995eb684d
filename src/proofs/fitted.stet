// Fitting lowers a sketch a step at a time, which is the same as lowering it at once.

part of hll

// This puts what `fitted` claims in terms of the calls that a user could make.
fn fitting_picks_the_highest(sketch: Sketch, max_bytes: Int, other: Precision) -> ProofOnly<Bool> {
  claim if other <= sketch.precision() { succeeds and result }

  other_size = sketch.lowered(other).to_bytes().size
  fitted = sketch.fitted(max_bytes) catch TooFewBytes(e) {
    return proof_only(other_size > max_bytes and (other > 4 or other_size == e.needed))
  }

  lowered = sketch.lowered(fitted.precision())
  proof only_one_is_lowered(sketch, fitted, lowered)
  proof_only(identical(fitted, lowered) and (other <= fitted.precision() or other_size > max_bytes))
}

pub proof fn the_same_precision_changes_nothing(sketch: Sketch) {
  claim identical(sketch.lowered(sketch.precision()), sketch)

  a_sketch_is_lowered_from_itself(sketch)
  only_one_is_lowered(sketch, sketch.lowered(sketch.precision()), sketch)
}

pub proof fn lowering_twice_is_lowering_once(sketch: Sketch, middle: Precision, low: Precision) {
  require low <= middle <= sketch.precision()
  claim identical(sketch.lowered(middle).lowered(low), sketch.lowered(low))

  lowering_goes_on(sketch, sketch.lowered(middle), sketch.lowered(middle).lowered(low))
  only_one_is_lowered(sketch, sketch.lowered(middle).lowered(low), sketch.lowered(low))
}

// `Sketch.fitted` starts at the original and goes down a step at a time. Each sketch on the way is
// lowered from the original, and is the only one of its precision that is.
proof fn each_step_down_is_lowered(original: Sketch) {
  claim original.is_lowered_from(original) by { a_sketch_is_lowered_from_itself(original) }
  claim every middle: Sketch {
    every low: Sketch {
      if middle.is_lowered_from(original) and low.is_lowered_from(middle) {
        low.is_lowered_from(original)
      }
    }
  } by {
    lowering_goes_on(original, middle, low)
  }

  claim every a: Sketch {
    every b: Sketch {
      if a.is_lowered_from(original)
          and b.is_lowered_from(original)
          and a.precision() == b.precision() {
        identical(a, b)
      }
    }
  } by {
    only_one_is_lowered(original, a, b)
  }
}

proof fn a_sketch_is_lowered_from_itself(sketch: Sketch) {
  claim sketch.is_lowered_from(sketch)

  registers.sparse_is_not_crowded(sketch.registers)
}

proof fn lowering_goes_on(original: Sketch, middle: Sketch, low: Sketch) {
  require middle.is_lowered_from(original), low.is_lowered_from(middle)
  claim low.is_lowered_from(original)

  crowding.stays_crowded(middle.registers, low.registers)
  prove every index in 0..low.register_count() {
    low.register(index) == original.register_at(low.precision(), index)
  } by {
    lowered_ranks.steps_add_up(
      middle.registers.ranks(),
      original.registers.ranks(),
      original.precision(),
      middle.precision(),
      low.precision(),
      index,
    )
  }
}

proof fn only_one_is_lowered(original: Sketch, a: Sketch, b: Sketch) {
  require a.is_lowered_from(original), b.is_lowered_from(original), a.precision() == b.precision()
  claim identical(a, b)

  prove a.registers.ranks() == b.registers.ranks()

  agreeing_sketches_are_identical(a, b)
}
